import test_tabs { css }
import ../rules/fixtures { out, storm }
import ../testing { open_log }

with test_tabs

// rules/learning.tests works out the rates for these two drives.
test "the table, the lines and the dots show what's been learned" {
  tab = open_log([out(100, 5100, depot: 14_900), out(60, 7300, surface: :soft), storm(700)])

  // With 22,000 L aboard, the convoy has 72% of its full weight.
  expect tab.texts(css("#learned tbody tr")) == [
    "Blue ice none yet 37.0 29% more 110",
    "Firm snow 1 44.0 22% more 100",
    "Sastrugi none yet 57.9 29% more 75",
    "Soft snow 1 78.0 44% more 60",
  ]

  expect tab.texts(css("#learned dd")) == ["450 L", "100 L a day", "1.7"]
  expect tab.attribute(css("polyline[data-surface=soft]"), "points") == "0,108.33 50000,54.17"
  expect tab.attribute(css(".dot[data-surface=soft]"), "style") == "left: 40%; bottom: 80%;"
  tab.hover(css(".dot[data-surface=soft]"))
  expect tab.texts(css("#learned .pin")) == ["Day 2, Soft snow: 120.0 L/km"]
}
