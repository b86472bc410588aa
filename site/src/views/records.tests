import test_tabs { css }
import ../rules/entry { Entry }
import ../rules/fixtures { back, halt, out, recovering }
import ../testing { open_log, words_in }

with test_tabs

fn depot_rows(entries: [Entry]) -> List<Text> {
  tab = open_log(entries)
  tab.click("Depots")
  tab.texts(css("#depots tbody tr"))
}

test "a waiting depot says how the convoy should stand on reaching it" {
  expect depot_rows([out(100, 5100, depot: 3083)])
    == ["Ridge Day 1 3,083 L Not counted yet. Due about Dec 9, with 600 L still aboard."]
}

test "no depot is due beyond where the fuel runs out" {
  expect depot_rows([out(50, 2600, depot: 1000), out(50, 2500, depot: 35_000)]) == [
    "km 50 Day 1 1,000 L Not counted yet, and the fuel runs out before it.",
    "Ridge Day 2 35,000 L Not counted yet, and the fuel runs out before it.",
  ]
}

test "an outbound convoy's depot goes by way of the station, even in tonight's camp" {
  expect depot_rows([out(100, 5100, depot: 44_500)])
    == ["Ridge Day 1 44,500 L Not counted yet, and the fuel runs out before it."]
}

test "a depot that's been passed says what became of it" {
  short = recovering(back(80, 3000), 1, 700)
  expect depot_rows([out(50, 2500, depot: 1000), out(50, 2500, depot: 2000), short])
    == ["km 50 Day 1 1,000 L 300 L left behind.", "Ridge Day 2 2,000 L Picked up."]
}

test "the history has each evening's offer, with what was delivered added back" {
  tab = open_log([out(300, 15_100), halt(100, 10_000)])
  tab.click("The offer over time")
  expect tab.attribute(css("#history .totals"), "points") == "0,24770 1,24283 2,24293"
  expect tab.attribute(css("#history .request"), "points") == "0,20000 2,20000"
  expect words_in(tab, "#history .pin") == "Day 2: 24,293 L"
}

test "the tabs make sense before anything is logged" {
  tab = open_log([])
  tab.click("Depots")
  expect words_in(tab, "#depots").contains("There are no depots yet.")
  tab.click("The offer over time")
  expect words_in(tab, "#history .pin") == "The plan: 24,770 L"
}
