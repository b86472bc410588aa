// A drive that gives its camp's position, from the form to the files.
import test_tabs { BrowserTab, css, open_tab }
import ./rules/fixtures { out, two_days_out }
import ./testing { books, choose_backup, correct, log_drive, open_log, words_in }

with test_tabs

const camp = "Camp (km from the base)"

fn with_day_2_at_km_145() -> BrowserTab {
  tab = open_log([out(100, 5100)])
  tab.type(camp, "145")
  log_drive(tab, 2, "50", "2500")
  tab
}

test "a convoy that's at the station can hand over, though its odometer is short" {
  tab = open_log(two_days_out)
  tab.type("Distance (km)", "97")
  tab.type(camp, "300")
  tab.type("Fuel drawn (L)", "4603")
  expect words_in(tab, ".expected") == "A day like this should burn about 4,468 L."
  expect words_in(tab, ".suggestion") == "You can spare 24,844 L. Hand that over"
  expect tab.count(css("[data-tone=caution]")) == 0
  tab.click("Log day 3")

  tab.click("Save as CSV")
  expect tab.downloads()[0].text().lines()[3] == "3,2026-12-03,Firm snow,97,300,4603,0,0,0,35452,"
  tab.click("Save a backup")
  spare = open_tab("/", browser: "spare")
  choose_backup(spare, tab.downloads()[1].body)
  tab.reload()

  for it in [tab, spare] {
    expect words_in(it, "#arrival dt, #offer .value") == "Arrived at Dome | 24,844 L"
    expect words_in(it, "#offer > :not(.note)").ends_with("The return reserve is 10,608 L.")
    expect words_in(it, "#logbook tbody").starts_with("3 Dec 3 Firm snow 97 4,603")
  }
}

test "a detour on the way home doesn't count a depot that's still ahead" {
  tab = open_log([out(100, 5100, depot: 3000), out(200, 9300)])
  tab.click("Drove back")
  tab.type(camp, "110")
  log_drive(tab, 3, "205", "8000")
  expect books(tab) == ["22,400 L", "0 L", "3,000 L", "24,600 L"]
  log_drive(tab, 4, "10", "500")
  expect books(tab) == ["22,900 L", "0 L", "0 L", "27,100 L"]
}

test "a camp has to be on the route, and beyond the morning's" {
  tab = open_log([out(100, 5100)])
  for (km, reason) in [
    ("90", "The camp has to be beyond the morning's, at km 100, in the day's direction."),
    ("100", "The camp has to be beyond the morning's, at km 100, in the day's direction."),
    (
      "301",
      "A camp at km 301 is past the station. If the route is really longer, lengthen the plan.",
    ),
  ] {
    tab.type(camp, km)
    log_drive(tab, 2, "50", "2500")
    expect words_in(tab, ".preview") == reason
  }

  for nonsense in ["-1", "120.5", "Ridge", "5001"] {
    tab.type(camp, nonsense)
    tab.click("Log day 2")
  }

  tab.type(camp, "101")
  tab.click("Log day 2")
  expect words_in(tab, "#position") == "Day 2, Dec 2: at km 101, outbound"
}

test "a correction to another day leaves a position where it is, or is refused" {
  tab = with_day_2_at_km_145()
  correct(tab, 1, "km", "90")
  expect words_in(tab, "#position") == "Day 2, Dec 2: at km 145, outbound"
  correct(tab, 1, "km", "150")
  expect words_in(tab, "dialog .preview").starts_with("That would make day 2 impossible.")
}

test "a plan that ends before a position is refused" {
  tab = with_day_2_at_km_145()
  tab.click("Plan")
  tab.type("Length of leg 2", "40")
  tab.click("Save the plan")
  expect words_in(tab, "dialog .alert").starts_with("That would make day 2 impossible.")
  expect words_in(tab, "#position") == "Day 2, Dec 2: at km 145, outbound"
}

test "a correction keeps its own day's position, until that's cleared" {
  tab = with_day_2_at_km_145()
  correct(tab, 2, "km", "60")
  expect words_in(tab, "#position") == "Day 2, Dec 2: at km 145, outbound"
  correct(tab, 2, "camp", "")
  expect words_in(tab, "#position") == "Day 2, Dec 2: at km 160, outbound"
}

test "a camp that's far beyond the distance gets a caution, and can still be logged" {
  tab = open_log([out(100, 5100)])
  tab.type("Distance (km)", "100")
  tab.type("Fuel drawn (L)", "4845")
  tab.type(camp, "220")
  expect tab.count(css("[data-tone=caution]")) == 0
  tab.type(camp, "221")
  expect words_in(tab, "[data-tone=caution]")
    == "That camp is 21 km farther than the distance driven. Check the position."
  tab.click("Log day 2")
  expect words_in(tab, "#position") == "Day 2, Dec 2: at km 221, outbound"
}
