// Every name that the leader can choose is one long word here, on a phone's screen.
import json
import test_tabs { BrowserTab, css }
import ./rules/entry { Entry }
import ./rules/fixtures { back, halt, out, small_plan }
import ./rules/logbook { Logbook }
import ./rules/plan { Plan }
import ./testing { choose_backup, open_log }

with test_tabs

const phone_width = 360
const word = "W".repeat(60)

fn wordy_plan() -> Plan {
  var plan = Plan { ..small_plan(), name: word, base: word }
  for edit leg in plan.route { leg.to = word }
  plan
}

fn open_on_phone(entries: [Entry]) -> BrowserTab {
  tab = open_log(entries, wordy_plan())
  tab.resize(phone_width, 740)
  tab
}

fn expect_on_screen(tab: BrowserTab, selector: Str) {
  expect not tab.overflows_horizontally(css("html"))
  boxes = tab.bounding_boxes(css(selector))
  expect not boxes.is_empty()
  expect boxes.all(box => box.x >= 0.0 and box.x + box.width <= F64(phone_width))
}

test "no stage of a traverse runs off the screen" {
  set_time_limit(120s)

  (entries, kind) = each(
    ([out(100, 5100, depot: 36_000)].list(), "Storm"),
    ([out(100, 5100, depot: 3000), out(200, 9300), halt(100, 32_000)].list(), "Drove back"),
  )

  tab = open_on_phone(entries)
  tab.click(kind)
  if kind == "Drove back" { tab.type("Distance (km)", "200") }
  tab.type("Fuel drawn (L)", "6000")
  for panel in ["#arrival", "#tightest", "#warning", ".preview", "#report"] {
    expect not tab.overflows_horizontally(css(panel))
  }

  for record in ["Logbook", "The offer over time", "Depots"] {
    tab.click(record)
    expect_on_screen(tab, ".panel")
  }

  expect_on_screen(tab, "#depots tbody b")
}

test "no reading of a chart runs off the screen" {
  set_time_limit(120s)

  tab = open_on_phone([out(100, 5100, depot: 3000)])
  for chart in ["#way-out", "#way-home"] {
    tab.focus(css("{chart} .frame"))
    for _ in 0..5 {
      tab.press("right")
      expect_on_screen(tab, "{chart} .pin span")
    }
  }
}

test "no tooltip, dialog or toast runs off the screen" {
  set_time_limit(120s)

  tab = open_on_phone([out(100, 5100, depot: 3000), out(200, 9300), back(10, 500)])
  tab.hover(css(".sights .depot"))
  test_tabs.wait(2s)
  expect_on_screen(tab, "[role=tooltip]")
  expect not tab.overflows_horizontally(css("[role=tooltip]"))

  for opener in ["Plan", "Correct day 1"] {
    tab.click(opener)
    expect not tab.overflows_horizontally(css("dialog"))
    tab.click("Cancel")
  }

  choose_backup(tab, json.encode(Logbook(wordy_plan())))
  expect not tab.overflows_horizontally(css("dialog"))
  tab.click("Replace it")
  expect_on_screen(tab, ".toasts > *")
  expect not tab.overflows_horizontally(css(".toasts"))
}
