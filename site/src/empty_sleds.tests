// The plan's figure for a drive with empty sleds, and the note that asks for one.
import test_tabs { css }
import ./rules/fixtures { back, out, with_empty_figure }
import ./testing {
  change_plan, expect_reserve_and_offer, expected_for_100_km, log_drive, open_log, words_in,
}

with test_tabs

test "learning scales the whole line through the empty figure" {
  tab = open_log([])
  change_plan(tab, "With empty sleds (L)", "3600")
  log_drive(tab, 1, "100", "5100")
  expect expected_for_100_km(tab) == "4,947 L."
  log_drive(tab, 2, "100", "5900")
  expect expected_for_100_km(tab) == "5,070 L."

  // Unrounded, the reserve is 14,509.7 L.
  expect_reserve_and_offer(tab, "14,509", "19,404")

  // The plan's line runs from 50 to 35 L/km, and the log has raised it by 6.42%.
  expect tab.texts(css("#learned tbody tr"))[1] == "Firm snow 2 49.7 6% more 100"
  expect tab.attribute(css("polyline[data-surface=firm]"), "points") == "0,53.21 50000,37.25"
  expect words_in(tab, "#learned .ends span") == "Full, 80 t | Empty, 40 t"
}

test "an empty figure as large as the full load's gives flat lines" {
  tab = open_log([out(100, 6100)], with_empty_figure(5100))
  expect tab.texts(css("#learned tbody tr"))[1] == "Firm snow 1 55.0 10% more 100"
  expect tab.attribute(css("polyline[data-surface=firm]"), "points") == "0,55.00 50000,55.00"
}

test "without an empty figure, the offer has a note that leads to the plan" {
  tab = open_log([])
  expect_reserve_and_offer(tab, "10,625", "24,770")
  expect words_in(tab, "#offer .note")
    .starts_with("This takes hauling to be in proportion to weight")
  tab.click("Give the plan a figure for empty sleds")
  tab.type("With empty sleds (L)", "2600")
  tab.click("Save the plan")
  expect_reserve_and_offer(tab, "10,625", "24,770")
  expect tab.count(css("#offer .note")) == 0
  tab.click("Undo")
  expect tab.count(css("#offer .note")) == 1
}

test "there's no note while nothing is on offer" {
  tab = open_log([out(100, 5100), each(out(100, 30_000), back(50, 2500))])
  expect tab.count(css("#offer .note")) == 0
  tab.type("Rewind", "1")
  expect tab.count(css("#offer .note")) == 1
}
