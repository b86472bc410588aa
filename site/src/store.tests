import test_tabs { css, open_tab }
import ./rules/fixtures { out, storm }
import ./testing { books, log_drive, open_log, saved_text }

with test_tabs

test "a tab that slept through other days doesn't erase them" {
  tab = open_log([out(100, 5000)])
  newer = saved_text([out(100, 5000), storm(200), storm(300), storm(400)])
  tab.store(:unsent, "traverse", newer, is_heard: false)
  log_drive(tab, 2, "50", "2500")
  tab.reload()
  expect books(tab)[0] == "5,900 L"
}

test "a correction that's open doesn't undo another tab's" {
  first = open_log([out(100, 5000)])
  first.click("Correct day 1")
  second = open_tab("/")
  second.click("Correct day 1")
  second.type(css("dialog [name=burned]"), "9000")
  second.click("Save")

  first.type(css("dialog [name=km]"), "90")
  first.click("Save")
  expect books(second)[0] == "9,000 L"
}
