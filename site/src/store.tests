import test_tabs { BrowserTab, css, open_tab }
import ./rules/fixtures { out, small_plan, storm }
import ./testing {
  books, choose_backup, correct, in_dialog, log_drive, open_log, saved_text, words_in,
}

with test_tabs

test "a tab that slept through other days doesn't erase them" {
  tab = open_log([out(100, 5000)])
  newer = saved_text([out(100, 5000), storm(200), storm(300), storm(400)])
  tab.store(:unsent, "traverse", newer, is_heard: false)
  log_drive(tab, 2, "50", "2500")
  tab.reload()
  expect books(tab)[0] == "5,900 L"
}

test "a correction that's open doesn't undo another tab's" {
  first = open_log([out(100, 5000)])
  first.click("Correct day 1")
  second = open_tab("/")
  correct(second, 1, "burned", "9000")

  first.type(in_dialog("km"), "90")
  first.click("Save")
  expect books(second)[0] == "9,000 L"
  first.click("Replace it")
  expect books(second)[0] == "5,000 L"
}

// Every way that the page can change the log.
type Command = log | correct | remove | revise_plan | start_anew | open_backup | undo | redo

// Does all of a command but its last click, and returns that click's label.
fn prepare(tab: BrowserTab, command: Command, last_day: Int) -> Text {
  match command {
    :log => {
      tab.type("Distance (km)", "10")
      tab.type("Fuel drawn (L)", "500")
      "Log day {last_day + 1}"
    }
    :correct => {
      tab.click("Correct day 2")
      tab.type(in_dialog("burned"), "600")
      "Save"
    }
    :remove => {
      tab.click("Correct day {last_day}")
      "Remove this day"
    }
    :revise_plan => {
      tab.click("Plan")
      tab.type("Name", "Renamed")
      "Save the plan"
    }
    :start_anew => {
      tab.click("New traverse")
      "Start the traverse"
    }
    :open_backup => {
      choose_backup(tab, json.encode(Logbook(small_plan())))
      "Replace it"
    }
    :undo => "Undo"
    :redo => {
      tab.click("Undo")
      "Redo"
    }
  }
}

test "no change is saved over a log that this tab hasn't shown" {
  set_time_limit(120s)

  tab = open_log([out(100, 5000), storm(200)])
  log_drive(tab, 3, "10", "500")
  last_click = prepare(tab, each(Command.all), last_day: 3)

  newer = saved_text([out(100, 5000), storm(200), out(10, 500), storm(300)])
  tab.store(:unsent, "traverse", newer, is_heard: false)
  tab.click(last_click)
  expect tab.stored(:unsent, "traverse") == newer
  expect books(tab)[0] == "6,000 L" and tab.has_text(css("body"), "changed in another tab")
}

test "after any change to the sample, neither a backup nor a new traverse replaces it unawares" {
  set_time_limit(120s)

  tab = open_tab("/")
  command = each(Command.all.filter(it => it is not :open_backup | :undo | :redo))
  tab.click(prepare(tab, command, last_day: 15))
  tab.reload()

  choose_backup(tab, json.encode(Logbook(small_plan())))
  expect tab.is_visible("Replace the current log?")
  tab.click("Cancel")
  tab.click("New traverse")
  expect words_in(tab, "dialog").contains("This replaces the current log.")
}

test "an edited sample keeps its banner" {
  tab = open_tab("/")
  tab.click(prepare(tab, each(Command.log, Command.revise_plan), last_day: 15))
  tab.reload()
  expect tab.is_visible("This is a sample traverse.")
}

test "days that a full device couldn't store are saved with the next that it can" {
  tab = open_log([])
  tab.set_storage_full(true)
  log_drive(tab, 1, "10", "500")
  log_drive(tab, 2, "10", "500")
  expect words_in(tab, "[role=alert]").contains("couldn't be saved")
  tab.set_storage_full(false)
  log_drive(tab, 3, "10", "500")
  tab.reload()
  expect books(tab)[0] == "1,500 L"
}
