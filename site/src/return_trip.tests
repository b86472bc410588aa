// The return, priced as a trip of its own, from the forms to the figures.
import test_tabs { css }
import ./rules/fixtures { back, cargo_plan, halt, out, three_days_out }
import ./testing {
  books, change_plan, expect_reserve_and_offer, expected_for_100_km, log_drive, open_log, words_in,
}

with test_tabs

test "the return learns from its own drives, and leaves the way out's rates alone" {
  tab = open_log([out(100, 6100), out(100, 5800), out(100, 5500), halt(100, 19_000)])
  expect words_in(tab, "#offer").contains("The return reserve is 12,181 L.")
  expect tab.count(css("#learned table")) == 1 and tab.count(css("#learned polyline")) == 4

  tab.click("Drove back")
  log_drive(tab, 5, "120", "6500")
  expect words_in(tab, "#learned h3") == "The way out | The return"
  expect tab.texts(css("#rates-way_out tbody tr"))[1] == "Firm snow 3 33.0 16% more 100"
  expect tab.texts(css("#rates-return_trip tbody tr"))[1] == "Firm snow 1 39.4 38% more 110"
  expect expected_for_100_km(tab) == "4,042 L."
  expect words_in(tab, "#tightest dd").starts_with("751 L short | On reaching Coast")

  firm_line = css("polyline[data-trip=return_trip][data-surface=firm]")
  expect tab.attribute(firm_line, "points") == "0,69.16 50000,34.58"
  expect tab.count(css(".dot")) == 4 and tab.count(css(".dot[data-trip=return_trip]")) == 1
  for _ in 0..4 { tab.press_in(css("#learned .frame"), "right") }
  expect words_in(tab, "#learned .pin") == "Day 5, Firm snow, on the return: 53.3 L/km"

  tab.type("Rewind", "4")
  expect words_in(tab, "#offer").contains("The return reserve is 12,181 L.")
  expect tab.count(css("#learned table")) == 1
}

test "the reserve is priced for the cargo that goes home, which is never in the fuel's books" {
  tab = open_log(three_days_out, cargo_plan())
  tab.click("Drove back")
  for (tonnes, reserve, offer, expected) in [
    ("0", "5,983", "29,469", "3,123 L."),
    ("20", "10,608", "24,844", "4,373 L."),
    ("40", "15,232", "20,220", "5,623 L."),
  ] {
    change_plan(tab, "Cargo to bring home (t)", tonnes)
    expect_reserve_and_offer(tab, reserve, offer)
    expect expected_for_100_km(tab) == expected
    expect books(tab) == ["14,548 L", "0 L", "0 L", "35,452 L"]
  }

  tab.click("Undo")
  expect_reserve_and_offer(tab, "10,608", "24,844")
  expect expected_for_100_km(tab) == "4,373 L."
}

test "a depot is sized for the return, but turning back early takes the station's cargo home" {
  tab = open_log([], cargo_plan())
  tab.type("Distance (km)", "100")
  tab.type("Fuel drawn (L)", "5100")
  expect words_in(tab, ".suggestion") == "Leaving 1,628 L here adds 353 L to the offer. Leave that"
  tab.click("Log day 1")
  log_drive(tab, 2, "100", "4845")
  tab.click("Drove back")
  log_drive(tab, 3, "100", "4603")
  expect words_in(tab, "#tightest dd").starts_with("30,625 L | On reaching Coast")
  expect tab.count(css("#learned table")) == 1
}

test "the advised turning point allows for the station's cargo" {
  tab = open_log([out(100, 23_000)], cargo_plan())
  expect words_in(tab, "#warning").ends_with("To keep the reserve, turn back from this camp.")
}

test "a return that's heavier than the full load is still on the chart" {
  tab = open_log(three_days_out + [back(100, 8273)], cargo_plan(home_cargo_tonnes: 80))

  // It sets off with 100 t and 35,452 L, which weigh as much as 160,452 L.
  expect words_in(tab, "#learned .ends span") == "Heaviest, 128 t | Empty, 20 t"
  expect tab.attribute(css("polyline[data-trip=way_out][data-surface=firm]"), "points")
    == "0,80.23 135452,12.50"

  // The dot is at 81.73 L/km, and soft snow's line takes the scale up to 150.
  expect tab.attribute(css(".dot[data-trip=return_trip]"), "style") == "left: 0%; bottom: 54.4867%;"
}
