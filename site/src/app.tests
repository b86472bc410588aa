import test_tabs { css, open_tab }
import ./testing { books, expect_reserve_and_offer, log_drive, open_log, words_in }

with test_tabs

test "the first visit shows the sample" {
  expect books(open_tab("/")) == ["112,310 L", "0 L", "63,000 L", "464,690 L"]
}

// README.md walks a newcomer through this.
test "an evening that's logged on the sample moves the offer, the reserve and the report" {
  tab = open_tab("/")
  expect words_in(tab, "#offer .value") == "289,318 L"
  tab.type("Distance (km)", "80")
  tab.type("Fuel drawn (L)", "8200")
  expect tab.is_checked("Drove on") and tab.is_checked("Firm snow")
  expect words_in(tab, ".expected") == "A day like this should burn about 7,801 L."
  expect tab.texts(css(".preview p"))
    == ["The day ends at km 936 with 456,490 L aboard.", "The offer falls by 269 L, to 289,049 L."]

  tab.click("Log day 16")
  expect_reserve_and_offer(tab, "81,031", "289,049")
  expect words_in(tab, "#tightest dd").starts_with("6,800 L | On reaching the depot at km 787,")
  expect words_in(tab, "#report p").contains("with 456,000 L aboard.")
  expect words_in(tab, "#report p").contains("Can hand over 289,000 L.")
}

test "a leader who follows the page's advice gets home with fuel in hand" {
  tab = open_log([])
  tab.type("Distance (km)", "100")
  tab.type("Fuel drawn (L)", "5100")
  tab.click("Leave that")
  tab.click("Log day 1")
  log_drive(tab, 2, "100", "4691")
  log_drive(tab, 3, "100", "4456")
  tab.type("Fuel drawn (L)", "100")
  tab.click("Hand that over")
  tab.click("Log day 4")

  // The way home burns about 5% more than expected, which is within the margin.
  tab.click("Drove back")
  for i, burned in ["3100", "2940", "2930"] {
    expect tab.count(css("#warning")) == 0
    log_drive(tab, 5 + i, "100", burned)
  }

  expect tab.is_visible("Home again") and words_in(tab, "#tightest .value") == "1,162 L"
  expect books(tab) == ["23,317 L", "25,521 L", "0 L", "1,162 L"]
}

test "after its first visit, the page opens without a network" {
  first = open_log([])
  log_drive(first, 1, "100", "5100")
  first.set_network(:offline)
  first.close()
  expect books(open_tab("/")) == ["5,100 L", "0 L", "0 L", "44,900 L"]
}

test "random use never breaks the page" {
  set_time_limit(120s)
  open_tab("/").run_random_steps(150)
}
