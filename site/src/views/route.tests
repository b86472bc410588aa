import test_tabs { css }
import ../rules/fixtures { back, out }
import ../testing { open_log }

with test_tabs

test "the route shows the convoy, its depots and the snow where they are" {
  tab = open_log([out(75, 4000, surface: :soft, depot: 3000), out(75, 4000)])
  expect tab.texts(css("#position")) == ["Day 2, Dec 2: at km 150, outbound"]
  expect tab.attribute(css(".convoy"), "style") == "left: 50%;"
  expect tab.attribute(css(".sights .depot"), "style") == "left: 25%;"
  expect tab.attribute(css(".sights .depot"), "aria-label") == "3,000\u{a0}L at km 75"
  expect tab.attribute(css(".ground [data-surface=soft]"), "style") == "width: 25%;"
  expect tab.attribute(css(".ground [data-surface=firm]"), "style") == "width: 75%;"
  expect tab.count(css(".convoy.homeward")) == 0

  // A bladder is from 2 to 13 high, and these are 78% full.
  expect tab.attribute(css(".bladder:first-child"), "height") == "10.58"
}

test "the convoy turns around, and a depot's flag goes once it's picked up" {
  tab = open_log([out(75, 4000, depot: 3000), back(15, 500)])
  expect tab.attribute(css(".convoy.homeward"), "style") == "left: 20%;"
  expect tab.count(css(".sights .depot")) == 0
}
