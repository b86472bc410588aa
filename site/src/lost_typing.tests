// Nothing that's typed in an entry is dropped without a word.
import test_tabs { BrowserTab, css, open_tab }
import ./rules/entry { Entry }
import ./rules/fixtures { back, halt, out }
import ./testing { books, log_drive, open_log, saved_text, words_in }

with test_tabs

test "a mistyped handover stays through a new distance, and stops the save until it's mended" {
  tab = open_log([out(100, 5100), out(100, 4845)])
  tab.type("Distance (km)", "100")
  tab.type("Fuel drawn (L)", "4603")
  tab.type("Handed over (L)", "20000 L")
  tab.type("Distance (km)", "")
  tab.type("Distance (km)", "104")
  tab.click("Log day 3")
  expect tab.is_visible("Log day 3") and tab.value("Handed over (L)") == "20000 L"

  tab.type("Handed over (L)", "20000")
  tab.click("Log day 3")
  expect books(tab)[3] == "15,452 L" and words_in(tab, "#offer .value") == "4,844 L"
}

test "a mistyped recovery stays through a new distance, and stops the save until it's mended" {
  tab = open_log([out(100, 5100, depot: 3000), out(100, 4800)])
  tab.click("Drove back")
  tab.type("Distance (km)", "100")
  tab.type("Fuel drawn (L)", "4000")
  tab.type("Recovered from day 1's depot (L)", "1500.5")
  tab.type("Distance (km)", "")
  tab.type("Distance (km)", "104")
  tab.click("Log day 3")
  expect tab.is_visible("Log day 3") and tab.value("Recovered from day 1's depot (L)") == "1500.5"

  tab.type("Recovered from day 1's depot (L)", "1500")
  tab.click("Log day 3")
  expect books(tab)[2..] == ["1,500 L", "34,600 L"]
}
