// The page on a phone's screen.
import json
import test_tabs { BrowserTab, css, open_tab }
import ./rules/fixtures {
  back, cargo_plan, halt, out, small_plan, three_days_out, with_empty_figure,
}
import ./rules/logbook { Logbook }
import ./rules/plan { Plan }
import ./testing { choose_backup, open_log, open_stored }

with test_tabs

const phone_width = 360
const word = "W".repeat(60)

fn on_phone(tab: BrowserTab) -> BrowserTab {
  tab.resize(phone_width, 740)
  tab
}

// Every name that the leader can choose is one long word here.
fn wordy_plan() -> Plan {
  var plan = Plan { ..small_plan(), name: word, base: word }
  for edit leg in plan.route { leg.to = word }
  plan
}

fn expect_on_screen(tab: BrowserTab, selector: Str) {
  expect not tab.overflows_horizontally(css("html"))
  boxes = tab.bounding_boxes(css(selector))
  expect not boxes.is_empty()
  expect boxes.all(box => box.x >= 0.0 and box.x + box.width <= F64(phone_width))
}

test "the page fits a phone" {
  tab = on_phone(open_tab("/"))
  expect not tab.overflows_horizontally(css("html"))
  tab.click("Plan")
  expect not tab.overflows_horizontally(css("dialog"))
}

test "long place names without spaces fit a phone" {
  tab = on_phone(open_stored("damaged"))
  expect not tab.overflows_horizontally(css("html"))
  tab.click("Start your own")
  tab.type("Base", word)
  tab.type("End of leg 6", word)
  tab.click("Start the traverse")
  expect not tab.overflows_horizontally(css("html"))
}

test "both trips' rates, and a plan with cargo and an empty figure, fit a phone" {
  plan = with_empty_figure(3600, cargo_plan(home_cargo_tonnes: 10_000))
  tab = on_phone(open_log(three_days_out + [back(100, 9000)], plan))
  expect not tab.overflows_horizontally(css("html"))
  tab.click("Plan")
  tab.type("With empty sleds (L)", "5101")
  tab.click("Save the plan")
  expect not tab.overflows_horizontally(css("dialog"))
}

test "no stage of a traverse runs off the screen" {
  set_time_limit(120s)

  (entries, kind) = each(
    ([out(100, 5100, depot: 36_000)].list(), "Storm"),
    ([out(100, 5100, depot: 3000), out(200, 9300), halt(100, 32_000)].list(), "Drove back"),
  )

  tab = on_phone(open_log(entries, wordy_plan()))
  tab.click(kind)
  if kind == "Drove back" { tab.type("Distance (km)", "200") }
  tab.type("Fuel drawn (L)", "6000")
  for panel in ["#arrival", "#tightest", "#warning", ".preview", "#report"] {
    expect not tab.overflows_horizontally(css(panel))
  }

  for record in ["Logbook", "The offer over time", "Depots"] {
    tab.click(record)
    expect_on_screen(tab, ".panel")
  }

  expect_on_screen(tab, "#depots tbody b")
}

test "no reading of a chart runs off the screen" {
  set_time_limit(120s)

  tab = on_phone(open_log([out(100, 5100, depot: 3000)], wordy_plan()))
  for chart in ["#way-out", "#way-home"] {
    tab.focus(css("{chart} .frame"))
    for _ in 0..5 {
      tab.press("right")
      expect_on_screen(tab, "{chart} .pin span")
    }
  }
}

test "no tooltip, dialog or toast runs off the screen" {
  set_time_limit(120s)

  tab = on_phone(
    open_log([out(100, 5100, depot: 3000), out(200, 9300), back(10, 500)], wordy_plan())
  )
  tab.hover(css(".sights .depot"))
  test_tabs.wait(2s)
  expect_on_screen(tab, "[role=tooltip]")
  expect not tab.overflows_horizontally(css("[role=tooltip]"))

  for opener in ["Plan", "Correct day 1"] {
    tab.click(opener)
    expect not tab.overflows_horizontally(css("dialog"))
    tab.click("Cancel")
  }

  choose_backup(tab, json.encode(Logbook(wordy_plan())))
  expect not tab.overflows_horizontally(css("dialog"))
  tab.click("Replace it")
  expect_on_screen(tab, ".toasts > *")
  expect not tab.overflows_horizontally(css(".toasts"))
}
