import test_tabs { css }
import ../rules/fixtures { out }
import ../testing { books, log_drive, open_log, words_in }

with test_tabs

test "a mistyped distance or camp stops a drive with its limits, and doesn't stop a storm day" {
  tab = open_log([out(100, 5100)])
  log_drive(tab, 2, "501", "4800")
  expect words_in(tab, ".preview") == "“501” isn't a whole number of kilometers from 1 to 500."
  tab.type("Camp (km from the base)", "Ridge")
  log_drive(tab, 2, "100", "4800")
  expect words_in(tab, ".preview") == "“Ridge” isn't a whole number of kilometers from 0 to 5,000."

  tab.click("Storm")
  tab.type("Fuel drawn (L)", "200")
  tab.click("Log day 2")
  expect books(tab)[3] == "44,700 L" and words_in(tab, "#offer .value") == "24,516 L"
}

test "every mistyped number is marked, and the first is quoted" {
  tab = open_log([out(100, 5100)])
  fields = [
    ("Distance (km)", "0", "kilometers from 1 to 500"),
    ("Camp (km from the base)", "5001", "kilometers from 0 to 5,000"),
    ("Fuel drawn (L)", "10000001", "liters from 0 to 10,000,000"),
    ("Left in a depot (L)", "lots", "liters from 0 to 10,000,000"),
  ]

  for (label, text, _) in fields { tab.type(label, text) }
  for (label, text, wanted) in fields {
    expect tab.attribute(label, "aria-invalid") == "true"
    expect words_in(tab, ".preview") == "“{text}” isn't a whole number of {wanted}."
    tab.type(label, " ")
    expect tab.attribute(label, "aria-invalid") != "true"
  }

  expect tab.count(css("[data-tone=refusal]")) == 0
}
