import test_tabs { BrowserTab, css, open_tab }
import ../copying { Copying }
import ../rules/fixtures { back, halt, out, small_plan, three_days_out }
import ../rules/plan { Leg, Plan }
import ../testing { books, log_drive, open_log, words_in }

with test_tabs

const at_ridge = "Test run. Day 1, Dec 1: at Ridge, outbound, with 44,000 L aboard. Due at Dome about Dec 4. Can hand over 23,000 L. Home about Dec 10."
const at_km_180 = "Test run. Day 2, Dec 2: at km 180, outbound, with 40,000 L aboard. Due at Dome about Dec 4. Can hand over 22,000 L. Home about Dec 10."
const at_dome = "Test run. Day 4, Dec 4: at Dome, with 15,000 L aboard. Handed over 21,000 L. Can still hand over 4,000 L. Home about Dec 9."

fn shown(tab: BrowserTab) -> Text { words_in(tab, "#report p") }

fn copied(tab: BrowserTab) -> Text? {
  tab.click("Copy the report")
  tab.copied()
}

test "the report comes with day 1, and the rest of the page keeps its exact figures" {
  tab = open_log([])
  expect not tab.is_visible("Evening report") and not tab.is_visible("Copy the report")
  log_drive(tab, 1, "100", "5600")
  expect tab.is_visible("Evening report") and shown(tab) == at_ridge
  expect books(tab)[3] == "44,400 L" and words_in(tab, "#offer .value") == "23,371 L"
}

test "the report leaves out what's only typed, and follows Rewind" {
  tab = open_log([out(100, 5600)])
  tab.type("Distance (km)", "80")
  tab.type("Fuel drawn (L)", "4600")
  expect shown(tab) == at_ridge
  tab.click("Log day 2")
  expect shown(tab) == at_km_180
  tab.type("Rewind", "1")
  expect shown(tab) == at_ridge
  tab.type("Rewind", "0")
  expect not tab.is_visible("Evening report") and not tab.is_visible("Copy the report")
}

test "a correction and Undo rework the report of a handover" {
  tab = open_log(three_days_out + [halt(100, 20_500)])
  expect shown(tab) == at_dome
  tab.click("Correct day 4")
  tab.type("Handed over (L)", "24400")
  tab.click("Save")
  expect shown(tab)
    == "Test run. Day 4, Dec 4: at Dome, with 11,000 L aboard. Handed over 24,000 L. Can still hand over 454 L. Home about Dec 9."
  tab.click("Undo")
  expect shown(tab) == at_dome
}

test "a change of plan reworks the report" {
  tab = open_log([out(100, 5600)])
  tab.click("Plan")
  tab.type("Name", "Second run")
  tab.type("End of leg 2", "Summit")
  tab.click("Save the plan")
  expect shown(tab) == at_ridge.replace("Test", "Second").replace("Dome", "Summit")
}

test "the reports of the way home have no offer" {
  tab = open_log(
    three_days_out + [halt(100, 20_500), back(120, 3900), back(100, 3100), back(80, 2300)]
  )

  expect shown(tab)
    == "Test run. Day 7, Dec 7: at Coast, with 6,000 L aboard. Handed over 21,000 L. Home on Dec 7."
  tab.type("Rewind", "5")
  expect shown(tab)
    == "Test run. Day 5, Dec 5: at km 180, homeward, with 11,000 L aboard. Handed over 21,000 L. Home about Dec 7."
}

test "a convoy that can't reach the station isn't due there" {
  expect shown(open_log([out(100, 30_000)]))
    == "Test run. Day 1, Dec 1: at Ridge, outbound, with 20,000 L aboard. Can hand over 0 L. The fuel runs out on the way out, by Dome. To keep the reserve, turn back from this camp."
}

test "a convoy that has turned back isn't due at the station" {
  expect shown(open_log([out(100, 5100), back(40, 2000)]))
    == "Test run. Day 2, Dec 2: at km 60, homeward, with 43,000 L aboard. Home about Dec 3."
}

test "a convoy that can reach the station but not get home is due there, with the warning" {
  expect shown(open_log([out(100, 5100, depot: 36_000)]))
    == "Test run. Day 1, Dec 1: at Ridge, outbound, with 9,000 L aboard. Due at Dome about Dec 4. Can hand over 0 L. The fuel runs out on the way home, by km 200. To keep the reserve, turn back by km 200."
}

test "the warning keeps its exact figure" {
  tab = open_log(three_days_out + [halt(100, 25_352), back(100, 3100)])
  expect shown(tab)
    .ends_with("Handed over 25,000 L. The way home dips 33 L into the fuel that's kept for storms.")
}

test "the report never offers more than the page does" {
  tab = open_log(three_days_out + [halt(100)])
  expect words_in(tab, "#offer .value") == "24,854 L"
  expect shown(tab)
    == "Test run. Day 4, Dec 4: at Dome, with 35,000 L aboard. Can hand over 24,000 L. Home about Dec 9."
}

test "a name that ends in a full stop doesn't get another" {
  tab = open_log([out(100, 5600)], Plan { ..small_plan(), name: each("Test run.", "Test run. ") })
  expect shown(tab) == at_ridge
}

test "the sample has a report" {
  report = shown(open_tab("/"))
  expect report.contains("at km 856, outbound, with 465,000 L aboard.")
  expect report.contains("Can hand over 289,000 L.")
}

test "what's copied is the report of the evening on show" {
  tab = open_log([out(100, 5600)])
  expect copied(tab) == at_ridge and tab.is_visible("Copied the report.")
  tab.type("Distance (km)", "80")
  tab.type("Fuel drawn (L)", "4600")
  expect copied(tab) == at_ridge
  tab.click("Log day 2")
  expect copied(tab) == at_km_180

  saved = tab.stored(:unsent, "traverse")
  tab.type("Rewind", "1")
  expect copied(tab) == at_ridge and shown(tab) == at_ridge
  expect tab.stored(:unsent, "traverse") == saved
}

test "what's copied follows another tab's entry" {
  first = open_log([out(100, 5600)])
  log_drive(open_tab("/"), 2, "80", "4600")
  expect shown(first) == at_km_180 and copied(first) == at_km_180
}

test "spaces that the page wouldn't show aren't copied" {
  tab = open_log([out(100, 5600)], Plan { ..small_plan(), name: " Test \n\t run " })
  expect shown(tab) == at_ridge and copied(tab) == at_ridge
}

test "copying leaves the sample untouched" {
  tab = open_tab("/")
  expect copied(tab) == shown(tab)
  expect tab.is_disabled("Undo") and tab.stored(:unsent, "traverse") is none
  tab.click("New traverse")
  expect not words_in(tab, "dialog").contains("This replaces the current log.")
}

type RefusingBrowser {}

RefusingBrowser is Copying {
  fn write(self, _text: Str) -> Copying.write { :refused }
}

test "a browser's refusal to copy is reported" with Copying = RefusingBrowser {} {
  tab = open_log([out(100, 5600)])
  tab.click("Copy the report")
  expect words_in(tab, ".toasts").starts_with("The browser refused to copy the report.")
  expect not tab.is_visible("Copied the report.") and shown(tab) == at_ridge
}

test "handovers are added up before they're rounded" {
  tab = open_log(three_days_out + [halt(100, 1400), halt(100, 1400)])
  expect shown(tab).contains("Handed over 3,000 L. Can still hand over")
}

test "a convoy that heads out again is due at the station again" {
  tab = open_log(three_days_out + [halt(100, 10_000), back(50, 1600)])
  expect not shown(tab).contains("Due at") and not shown(tab).contains("Can still")
  tab.click("Drove on")
  log_drive(tab, 6, "10", "400")
  expect shown(tab).contains("Due at Dome about Dec 7. Handed over 10,000 L. Can still hand over")
}

test "the largest load on the longest route has a report that fits a phone" {
  set_time_limit(120s)

  route: List<Leg> = [Leg { to: "Dome", km: 5000, surface: :firm }]
  tab = open_log(List.filled(500, out(10, 1)), Plan { ..small_plan(), loaded: 10_000_000, route })
  tab.resize(360, 740)
  expect shown(tab)
    .starts_with("Test run. Day 500, Apr 13: at Dome, with 10,000,000 L aboard. Can hand over 9,")
  expect copied(tab) == shown(tab) and not tab.overflows_horizontally(css("#report"))
}
