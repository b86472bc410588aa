import test_tabs { css }
import ../rules/fixtures { back, halt, out, recovering, small_plan, three_days_out }
import ../rules/plan { Guesses, Plan }
import ../testing { books, open_log, words_in }

with test_tabs

// rules/forecast.tests shows where these numbers come from.
test "the three figures are the forecast's" {
  tab = open_log([])
  expect tab.texts(css("#arrival > *")) == [
    "Arrival at Dome",
    "Dec 4",
    "300 km and 4 days to go, allowing for storms. Home about Dec 10.",
  ]
  expect tab.texts(css("#offer > :not(.note)")) == [
    "Can hand over",
    "24,770 L",
    "The total is 4,770 L above the request. The return reserve is 10,625 L.",
  ]
  expect tab.texts(css("#tightest dd"))
    == ["600 L", "On reaching Coast, about Dec 10. That's 3.0 storm days."]
  expect tab.count(css("#warning")) == 0
}

test "a depot that can't be reached is the tightest point, however full it is" {
  tab = open_log([out(100, 5100, depot: 36_000)])
  expect tab.texts(css("#offer .value")) == ["0 L"]
  expect words_in(tab, "#offer").contains("20,000 L short of the request.")

  // 8,900 L falls to 5,837 and 2,927 going out, and to 2,707, -322 and -3,202 coming back.
  expect tab.texts(css("#tightest dd"))
    == ["3,202 L short", "On reaching the depot at Ridge, about Dec 9."]
  expect tab.texts(css("#warning"))
    == ["The fuel runs out on the way home, by km 200. To keep the reserve, turn back by km 200."]
}

test "a small depot that's out of reach doesn't hide the shortfall beyond it" {
  tab = open_log([out(250, 12_600, depot: 100), out(50, 2000), halt(100, 33_700)])

  // The last 1,500 L is 40 L short of the depot, and the 250 km after it burn nearly 28 L each.
  expect words_in(tab, "#warning") == "The fuel runs out on the way home, by km 250."
  expect words_in(tab, "#way-home .callout") == "Depot out of reach: -40 L"
  expect tab.texts(css("#tightest dd"))
    == ["6,906 L short", "On reaching Coast, about Dec 6. That's even if every depot is reached."]
}

test "a convoy that's past its last safe camp isn't told that turning back will do" {
  // Of 40,055 L at km 200, a leak takes all but 55.
  tab = open_log([out(100, 5100), out(100, 44_845)])
  expect words_in(tab, "#warning").ends_with("Even turning back now would eat into the reserve.")
}

test "no arrival is promised if the fuel won't get there" {
  tab = open_log([], Plan { ..small_plan(), loaded: 6000 })
  expect tab.texts(css("#arrival .value")) == ["Out of range"]
  expect tab.has_text(css("#warning"), "Load more fuel before setting out.")
}

test "what's been delivered counts toward the request" {
  tab = open_log([out(300, 15_100), halt(100, 10_000)])
  expect tab.texts(css("#offer > :not(.note)")) == [
    "Can still hand over",
    "14,293 L",
    "10,000 L delivered so far. The total is 4,293 L above the request. The return reserve is 10,507 L.",
  ]
}

test "the line under the offer compares it with the request, if there is one" {
  (requested, line) = each(
    (24_844, "The total is just what was asked for. The return reserve is 10,608 L."),
    (0, "The return reserve is 10,608 L."),
  )

  tab = open_log(three_days_out, Plan { ..small_plan(), requested })
  expect tab.texts(css("#offer > :not(.note)")) == ["Can hand over", "24,844 L", line]
}

test "nothing is offered if no load would cover the return" {
  plan = Plan { ..small_plan(), loaded: 20_000, dry_tonnes: 1, home_cargo_tonnes: 10_000 }
  tab = open_log([], plan)
  expect words_in(tab, "#offer .value") == "0 L"
  expect words_in(tab, "#offer").ends_with("No load would cover the return.")
}

test "a convoy that has turned back early has no arrival, and has handed nothing over" {
  tab = open_log([out(100, 5100), back(40, 2000)])
  expect tab.texts(css("#arrival > *")) == ["Arrival at Dome", "Turned back", "Home about Dec 3."]
  expect tab.texts(css("#offer > *"))
    == ["Handed over", "0 L", "The total is 20,000 L short of the request."]
  expect tab.texts(css("#tightest dd"))
    == ["39,737 L", "On reaching Coast, about Dec 3. That's 198.7 storm days."]
}

test "if the way home burns nothing, it's tightest in the camp where it begins" {
  guesses = Guesses {
    drive_km: 100,
    drive_liters: 5100,
    empty_liters: 1,
    camp_liters: 0,
    storm_liters: 0,
  }

  tab = open_log([out(10, 500), back(9, 450, depot: 49_050)], Plan { ..small_plan(), guesses })
  expect tab.texts(css("#tightest dd")) == ["0 L", "Before leaving km 1, about Dec 2."]
}

test "a homeward convoy is warned when it no longer has its margin" {
  tab = open_log(three_days_out + [halt(100, 25_352), back(100, 3100)])

  // Each day burns 5.5% of the weight and 126 L, so 6,900 L falls to 3,644 and then to 567.
  expect words_in(tab, "#tightest .value") == "567 L"
  expect words_in(tab, "#warning") == "The way home dips 33 L into the fuel that's kept for storms."
}

test "a finished traverse shows what happened" {
  tab = open_log([out(300, 15_000), halt(100, 20_000), back(300, 9000)])
  expect tab.texts(css(".figures dt")) == ["Arrived at Dome", "Handed over", "Came home with"]
  expect tab.texts(css(".figures .value")) == ["Dec 1", "20,000 L", "5,900 L"]
  expect books(tab) == ["24,100 L", "20,000 L", "0 L", "5,900 L"]
  expect tab.attribute(css(".bar .account-delivered"), "style") == "width: 40%;"
}

test "fuel that's lost in a depot is neither handed over nor brought home" {
  short = recovering(back(300, 9000), 1, 700)
  tab = open_log([out(300, 15_000, depot: 1000), halt(100, 20_000), short])
  expect tab.texts(css(".figures .value")) == ["Dec 1", "20,000 L", "5,600 L"]
  expect books(tab) == ["24,100 L", "20,000 L", "300 L", "5,600 L"]
}
