import test_tabs { BrowserTab, css }
import ../rules/fixtures { back, halt, out, three_days_out_leaving }
import ../testing { open_log, words_in }

with test_tabs

fn line(tab: BrowserTab, chart: Str, kind: Str) -> Text? {
  tab.attribute(css("#{chart} polyline.{kind}"), "points")
}

test "the lines follow the log, and then the forecast" {
  tab = open_log([out(100, 5100, depot: 3083)])
  expect line(tab, "way-out", "logged") == "0,50000 100,44900 100,41817"
  expect line(tab, "way-out", "projected") == "100,41817 200,37108 300,32634"
  expect line(tab, "way-home", "projected") == "0,6945 100,3683 200,600 200,3683 300,600"
  expect words_in(tab, ".callout") == "On arrival: 32,634 L | Tightest: 600 L"
  expect tab.attribute(css("#way-home rect.floor"), "height") == "600"

  // Without the margin, the stay burns 200 L, and each day 5% of the weight and 118 L.
  band = tab.attribute(css("#way-home polygon.hopeful"), "points") else ""
  expect band.starts_with("0,6965 100,3998 200,1180 200,4263 300,1431 300,600")
}

test "on the way home, the logged line steps up where a depot was picked up" {
  tab = open_log([
    out(200, 10_000, depot: 6000),
    out(100, 4000),
    halt(100, 20_000),
    back(150, 4500),
  ])
  expect line(tab, "way-out", "logged")
    == "0,50000 200,40000 200,34000 300,30000 300,29900 300,9900"
  expect line(tab, "way-home", "logged") == "0,9900 100,6900 100,12900 150,11400"
}

test "pointing at a chart reads off the nearest camp" {
  tab = open_log([out(100, 5100, depot: 3083)])
  tab.point_at(css("#way-out .frame"), 2, 2)
  expect words_in(tab, "#way-out .pin") == "Dec 1, Coast: 50,000 L"
}

test "the arrow keys read off the camps too" {
  tab = open_log([out(100, 5100, depot: 3083)])
  tab.press_in(css("#way-home .frame"), "right")
  tab.press("right")
  expect words_in(tab, "#way-home .pin") == "Dec 8, km 200: 3,683 L"
}

test "the way home stops at a depot that's out of reach, and no date home is promised" {
  tab = open_log([out(100, 5100, depot: 36_000)])
  expect line(tab, "way-home", "projected") == "0,2707 100,-322 200,-3202"
  expect words_in(tab, "#arrival").ends_with("There isn't the fuel to get home.")

  // The scale runs from -4,000 to 4,000.
  expect tab.attribute(css("#way-home .frame svg"), "viewBox") == "0 -4000 300 8000"
  expect (tab.attribute(css("#way-home .pin"), "style") else "").contains("bottom: 9.975%")
}

test "the way home's heading says whether it starts with a depot in camp" {
  (depot, heading) = each(
    (
      35_400,
      "Liters aboard after the handover, with the depot in camp. Each step up is another depot.",
    ),
    (0, "Liters aboard after the handover. Each step up is a depot."),
  )

  expect words_in(open_log(three_days_out_leaving(depot)), "#way-home hgroup p") == heading
}
