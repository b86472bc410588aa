// The return, priced as a trip of its own, from the forms to the figures.
import test_tabs { BrowserTab, css, open_tab }
import ./rules/fixtures { back, cargo_plan, halt, out, three_days_out, with_empty_figure }
import ./testing { books, choose_backup, log_drive, open_log, words_in }

with test_tabs

fn expected_for_100_km(tab: BrowserTab) -> Text {
  tab.type("Distance (km)", "100")
  words_in(tab, ".expected").replace("A day like this should burn about ", "")
}

fn change_plan(tab: BrowserTab, field: Str, text: Str) {
  tab.click("Plan")
  tab.type(field, text)
  tab.click("Save the plan")
}

fn expect_split(tab: BrowserTab, reserve: Str, offer: Str) {
  expect words_in(tab, "#offer").contains("The return reserve is {reserve} L.")
  expect words_in(tab, "#offer .value") == "{offer} L"
}

test "the return learns from its own drives, and leaves the way out's rates alone" {
  tab = open_log([out(100, 6100), out(100, 5800), out(100, 5500), halt(100, 19_000)])
  expect words_in(tab, "#offer").contains("The return reserve is 12,181 L.")
  expect tab.count(css("#learned table")) == 1 and tab.count(css("#learned polyline")) == 4

  tab.click("Drove back")
  log_drive(tab, 5, "120", "6500")
  expect words_in(tab, "#learned h3") == "The way out | The return"
  expect tab.texts(css("#rates-way_out tbody tr"))[1] == "Firm snow 3 33.0 16% more 100"
  expect tab.texts(css("#rates-return_trip tbody tr"))[1] == "Firm snow 1 39.4 38% more 110"
  expect expected_for_100_km(tab) == "4,042 L."
  expect words_in(tab, "#tightest dd").starts_with("751 L short | On reaching Coast")

  firm_line = css("polyline[data-trip=return_trip][data-surface=firm]")
  expect tab.attribute(firm_line, "points") == "0,69.16 50000,34.58"
  expect tab.count(css(".dot")) == 4 and tab.count(css(".dot[data-trip=return_trip]")) == 1
  for _ in 0..4 { tab.press_in(css("#learned .frame"), "right") }
  expect words_in(tab, "#learned .pin") == "Day 5, Firm snow, on the return: 53.3 L/km"

  tab.type("Rewind", "4")
  expect words_in(tab, "#offer").contains("The return reserve is 12,181 L.")
  expect tab.count(css("#learned table")) == 1
}

test "the reserve is priced for the cargo that goes home, which is never in the fuel's books" {
  tab = open_log(three_days_out, cargo_plan())
  tab.click("Drove back")
  for (tonnes, reserve, offer, expected) in [
    ("0", "5,983", "29,469", "3,123 L."),
    ("20", "10,608", "24,844", "4,373 L."),
    ("40", "15,232", "20,220", "5,623 L."),
  ] {
    change_plan(tab, "Cargo to bring home (t)", tonnes)
    expect_split(tab, reserve, offer)
    expect expected_for_100_km(tab) == expected
    expect books(tab) == ["14,548 L", "0 L", "0 L", "35,452 L"]
  }

  tab.click("Undo")
  expect_split(tab, "10,608", "24,844")
  expect expected_for_100_km(tab) == "4,373 L."
}

test "a depot is sized for the return, but turning back early takes the station's cargo home" {
  tab = open_log([], cargo_plan())
  tab.type("Distance (km)", "100")
  tab.type("Fuel drawn (L)", "5100")
  expect words_in(tab, ".suggestion") == "Leaving 1,628 L here adds 353 L to the offer. Leave that"
  tab.click("Log day 1")
  log_drive(tab, 2, "100", "4845")
  tab.click("Drove back")
  log_drive(tab, 3, "100", "4603")
  expect words_in(tab, "#tightest dd").starts_with("30,625 L | On reaching Coast")
  expect tab.count(css("#learned table")) == 1
}

test "the advised turning point allows for the station's cargo" {
  tab = open_log([out(100, 23_000)], cargo_plan())
  expect words_in(tab, "#warning").ends_with("To keep the reserve, turn back from this camp.")
}

test "a return that's heavier than the full load is still on the chart" {
  tab = open_log(three_days_out + [back(100, 8273)], cargo_plan(home_cargo_tonnes: 80))

  // It sets off with 100 t and 35,452 L, which weigh as much as 160,452 L.
  expect words_in(tab, "#learned .ends span") == "Heaviest, 128 t | Empty, 20 t"
  expect tab.attribute(css("polyline[data-trip=way_out][data-surface=firm]"), "points")
    == "0,80.23 135452,12.50"

  // The dot is at 81.73 L/km, and soft snow's line takes the scale up to 150.
  expect tab.attribute(css(".dot[data-trip=return_trip]"), "style") == "left: 0%; bottom: 54.4867%;"
}

test "learning scales the whole line through the empty figure" {
  tab = open_log([])
  change_plan(tab, "With empty sleds (L)", "3600")
  log_drive(tab, 1, "100", "5100")
  expect expected_for_100_km(tab) == "4,947 L."
  log_drive(tab, 2, "100", "5900")
  expect expected_for_100_km(tab) == "5,070 L."

  // Unrounded, the reserve is 14,509.7 L. The ticket gives 14,512 and 19,401, to within 5 L.
  expect_split(tab, "14,509", "19,404")

  // The plan's line runs from 50 to 35 L/km, and the log has raised it by 6.42%.
  expect tab.texts(css("#learned tbody tr"))[1] == "Firm snow 2 49.7 6% more 100"
  expect tab.attribute(css("polyline[data-surface=firm]"), "points") == "0,53.21 50000,37.25"
  expect words_in(tab, "#learned .ends span") == "Full, 80 t | Empty, 40 t"
}

test "an empty figure as large as the full load's gives flat lines" {
  tab = open_log([out(100, 6100)], with_empty_figure(5100))
  expect tab.texts(css("#learned tbody tr"))[1] == "Firm snow 1 55.0 10% more 100"
  expect tab.attribute(css("polyline[data-surface=firm]"), "points") == "0,55.00 50000,55.00"
}

test "the cargo and the empty figure are kept by a reload, a backup and a new traverse" {
  typed = [
    ("Weight without fuel (t)", "20"),
    ("Cargo for the station (t)", "20"),
    ("Cargo to bring home (t)", "10"),
    ("With empty sleds (L)", "3600"),
  ]

  tab = open_log([out(100, 5100)])
  for (field, text) in typed { change_plan(tab, field, text) }
  expect_split(tab, "14,211", "20,757")

  tab.click("Save a backup")
  spare = open_tab("/", browser: "spare")
  expect_split(spare, "81,021", "289,318")
  choose_backup(spare, tab.downloads()[0].body)
  tab.reload()

  for it in [tab, spare] {
    expect_split(it, "14,211", "20,757")
    it.click("New traverse")
    for (field, text) in typed { expect it.value(field) == text }
  }
}

test "without an empty figure, the offer has a note that leads to the plan" {
  tab = open_log([])
  expect_split(tab, "10,625", "24,770")
  expect words_in(tab, "#offer .note")
    .starts_with("This takes hauling to be in proportion to weight")
  tab.click("Give the plan a figure for empty sleds")
  tab.type("With empty sleds (L)", "2600")
  tab.click("Save the plan")
  expect_split(tab, "10,625", "24,770")
  expect tab.count(css("#offer .note")) == 0
  tab.click("Undo")
  expect tab.count(css("#offer .note")) == 1
}

test "there's no note while nothing is on offer" {
  tab = open_log([out(100, 5100), each(out(100, 30_000), back(50, 2500))])
  expect tab.count(css("#offer .note")) == 0
  tab.type("Rewind", "1")
  expect tab.count(css("#offer .note")) == 1
}

test "the new fields and both trips' rates fit a phone" {
  plan = with_empty_figure(3600, cargo_plan(home_cargo_tonnes: 10_000))
  tab = open_log(three_days_out + [back(100, 9000)], plan)
  tab.resize(360, 740)
  expect not tab.overflows_horizontally(css("html"))
  tab.click("Plan")
  tab.type("With empty sleds (L)", "5101")
  tab.click("Save the plan")
  expect not tab.overflows_horizontally(css("dialog"))
}
