import test_tabs { css }
import ../rules/fixtures { out }
import ../testing { open_log, words_in }

with test_tabs

const charts: List<Text> = ["#way-out", "#way-home", "#learned", "#history"]

test "on every chart, the arrow keys reach all that the pointer can read" {
  set_time_limit(120s)

  tab = open_log([out(100, 5100, depot: 3083), out(60, 7300, surface: :soft)])
  tab.click("The offer over time")
  expect tab.count(css(".frame")) == charts.size

  for chart in charts {
    frame = css("{chart} .frame")
    var by_key = Set<Text>()
    for _ in 0..12 {
      tab.press_in(frame, "right")
      by_key.add(words_in(tab, "{chart} .pin"))
    }

    // The last reading stays put, and there's a way back from it.
    last = words_in(tab, "{chart} .pin")
    tab.press("left")
    expect words_in(tab, "{chart} .pin") != last

    box = tab.bounding_box(frame)
    for across in [0.01, 0.35, 0.65, 0.99] {
      for down in [0.05, 0.95] {
        tab.point_at(frame, box.width * across, box.height * down)
        expect by_key.has(words_in(tab, "{chart} .pin"))
      }
    }
  }
}
