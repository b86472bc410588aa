// The return, priced as a trip of its own, from the forms to the figures.
import test_tabs { BrowserTab, css }
import ./rules/fixtures { halt, out }
import ./testing { log_drive, open_log, words_in }

with test_tabs

fn expected_for_100_km(tab: BrowserTab) -> Text {
  tab.type("Distance (km)", "100")
  words_in(tab, ".expected").replace("A day like this should burn about ", "")
}

test "the return learns from its own drives, and leaves the way out's rates alone" {
  tab = open_log([out(100, 6100), out(100, 5800), out(100, 5500), halt(100, 19_000)])
  expect words_in(tab, "#offer").contains("The return reserve is 12,181 L.")
  expect tab.count(css("#learned table")) == 1 and tab.count(css("#learned polyline")) == 4

  tab.click("Drove back")
  log_drive(tab, 5, "120", "6500")
  expect words_in(tab, "#learned h3") == "The way out | The return"
  expect tab.texts(css("#rates-way_out tbody tr"))[1] == "Firm snow 3 33.0 16% more 100"
  expect tab.texts(css("#rates-return_trip tbody tr"))[1] == "Firm snow 1 39.4 38% more 110"
  expect expected_for_100_km(tab) == "4,042 L."
  expect words_in(tab, "#tightest dd").starts_with("751 L short | On reaching Coast")

  firm_line = css("polyline[data-trip=return_trip][data-surface=firm]")
  expect tab.attribute(firm_line, "points") == "0,69.16 50000,34.58"
  expect tab.count(css(".dot")) == 4 and tab.count(css(".dot[data-trip=return_trip]")) == 1
  for _ in 0..4 { tab.press_in(css("#learned .frame"), "right") }
  expect words_in(tab, "#learned .pin") == "Day 5, Firm snow, on the return: 53.3 L/km"

  tab.type("Rewind", "4")
  expect words_in(tab, "#offer").contains("The return reserve is 12,181 L.")
  expect tab.count(css("#learned table")) == 1
}
