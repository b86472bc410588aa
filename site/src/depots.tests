// What the convoy can get from its depots, from the form to the files.
import test_tabs { css }
import ./rules/fixtures { out }
import ./testing { books, log_drive, open_log, words_in }

with test_tabs

test "a depot that's laid while backtracking is waiting once the convoy drives on" {
  tab = open_log([out(100, 5100), out(100, 4845)])
  tab.click("Drove back")
  tab.type("Left in a depot (L)", "3000")
  log_drive(tab, 3, "20", "1000")
  tab.click("Depots")
  expect words_in(tab, "#depots tbody tr") == "km 180 Day 3 3,000 L 3,000 L left behind."

  tab.click("Drove on")
  log_drive(tab, 4, "120", "5300")
  expect words_in(tab, "#offer .value") == "23,324 L"
  expect words_in(tab, "#offer").ends_with("The return reserve is 7,431 L.")
  expect words_in(tab, "#depots tbody tr").contains("Not counted yet. Due about")
  expect tab.count(css(".sights .depot:not(.abandoned)")) == 1

  tab.click("Drove back")
  log_drive(tab, 5, "130", "5000")
  expect books(tab) == ["21,245 L", "0 L", "0 L", "28,755 L"]
}
