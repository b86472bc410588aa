import test_tabs { css }
import ../rules/fixtures { back, out }
import ../testing { books, log_drive, open_log, words_in }

with test_tabs

test "rewinding shows what was known then, and changes nothing" {
  tab = open_log([out(100, 5100, depot: 3083), out(100, 9000)])
  tab.type("Rewind", "1")
  expect words_in(tab, "#position, #offer .value") == "Day 1, Dec 1: at Ridge, outbound | 25,469 L"
  tab.type("Rewind", "0")
  expect words_in(tab, "#offer .value") == "24,770 L" and books(tab)[3] == "50,000 L"
  tab.click("Back to tonight")
  expect books(tab)[3] == "32,817 L" and tab.value("Rewind") == "2" and tab.is_disabled("Undo")
}

test "the warning is that of the evening that's shown" {
  tab = open_log([out(100, 5100, depot: 36_000), back(10, 500)])
  expect tab.count(css("#warning")) == 0
  tab.type("Rewind", "1")
  expect words_in(tab, "#warning").starts_with("The fuel runs out on the way home")
}

test "a day that's logged while rewound goes at the end, and brings the page up to date" {
  tab = open_log([out(100, 5100), out(100, 4800)])
  tab.type("Rewind", "0")
  log_drive(tab, 3, "50", "2400")
  expect words_in(tab, "#position") == "Day 3, Dec 3: at km 250, outbound"
  expect tab.value("Rewind") == "3" and not tab.is_visible("Back to tonight")
}
