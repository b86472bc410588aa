import test_tabs { css, open_tab }
import ../rules/fixtures { halt, out, two_days_out }
import ../testing { books, correct, log_drive, open_log, words_in }

with test_tabs

test "a day is previewed, logged and kept, and the form starts afresh" {
  tab = open_log([])
  tab.type("Distance (km)", "100")
  expect words_in(tab, ".expected") == "A day like this should burn about 5,100 L."
  tab.type("Fuel drawn (L)", "5,100")
  expect words_in(tab, ".suggestion") == "Leaving 3,083 L here adds 669 L to the offer. Leave that"
  tab.click("Leave that")
  expect tab.texts(css(".preview p"))
    == ["The day ends at Ridge with 41,817 L aboard.", "The offer rises by 699 L, to 25,469 L."]

  tab.double_click("Log day 1")
  expect tab.is_visible("Log day 2") and tab.value("Left in a depot (L)") == ""
  tab.reload()
  expect books(tab) == ["5,100 L", "0 L", "3,083 L", "41,817 L"]
  expect words_in(tab, "#offer .value") == "25,469 L"
}

test "a blank, nonsense or impossible entry isn't logged" {
  tab = open_log([])
  for (km, burned) in [
    ("", "9"), ("9", ""), ("0", "9"), ("9", "-9"), ("ten", "9"), ("9", "50001"),
  ] {
    log_drive(tab, 1, km, burned)
  }

  expect words_in(tab, ".preview p") == "The convoy has only 50,000 L within reach."
  tab.type("Left in a depot (L)", "lots")
  log_drive(tab, 1, "9", "500")
  expect books(tab) == ["0 L", "0 L", "0 L", "50,000 L"]
}

test "a storm day ignores a distance and a position that were typed first" {
  tab = open_log([out(100, 5100)])
  tab.type("Distance (km)", "80")
  tab.type("Camp (km from the base)", "175")
  tab.click("Storm")
  tab.type("Fuel drawn (L)", "250")
  tab.click("Log day 2")
  expect words_in(tab, "#position") == "Day 2, Dec 2: at Ridge, outbound"
}

test "likely slips are pointed out" {
  tab = open_log([])
  tab.click(css(".choices [data-surface=soft] input"))
  tab.type("Distance (km)", "320")
  expect words_in(tab, ".expected") == "A day like this should burn about 24,100 L."
  tab.type("Fuel drawn (L)", "2400")
  expect tab.texts(css("[data-tone=caution]")) == [
    "That's under half the expected burn. Check the figures.",
    "That's 20 km more than the route has left, which will count as detours. If the route is really longer, lengthen the plan.",
  ]
}

test "a burn gets a caution just when it's over twice or under half the expected one" {
  tab = open_log([])
  tab.type("Distance (km)", "100")
  for (burned, caution) in [
    ("10200", ""),
    ("10201", "That's over twice the expected burn. Check the figures."),
    ("2550", ""),
    ("2549", "That's under half the expected burn. Check the figures."),
  ] {
    tab.type("Fuel drawn (L)", burned)
    expect words_in(tab, "[data-tone=caution]") == caution
  }
}

test "a drive back from the base is refused" {
  tab = open_log([])
  tab.click("Drove back")
  log_drive(tab, 1, "10", "500")
  expect words_in(tab, ".preview") == "The convoy hasn't left the base."
  expect tab.is_visible("Log day 1")
}

test "leaving fuel on the way home gets a caution" {
  tab = open_log(two_days_out)
  tab.click("Drove back")
  tab.type("Distance (km)", "20")
  tab.type("Fuel drawn (L)", "1000")
  tab.type("Left in a depot (L)", "3000")
  expect words_in(tab, "[data-tone=caution]")
    == "Fuel that's left on the way home won't be picked up again, unless the convoy drives back out to it."
}

test "a distance past the station prices the way home as the route's own length does" {
  tab = open_log([])
  log_drive(tab, 1, each("300", "390"), "19600")
  expect words_in(tab, "#offer .value") == "17,351 L"
  expect words_in(tab, "#offer > :not(.note)").ends_with("The return reserve is 13,049 L.")
}

test "the offer can be handed over, and more than that is questioned" {
  tab = open_log([out(300, 15_100)])
  tab.type("Fuel drawn (L)", "100")
  tab.type("Handed over (L)", "24500")
  tab.click("Log day 2")
  expect words_in(tab, "dialog").contains("This takes 207 L out of the return reserve.")
  tab.click("Cancel")
  expect books(tab)[1] == "0 L"

  tab.click("Hand that over")
  expect words_in(tab, ".preview").ends_with("The station's total rises by 10 L, to 24,293 L.")
  tab.click("Log day 2")
  expect books(tab) == ["15,200 L", "24,293 L", "0 L", "10,507 L"]
  expect words_in(tab, "#offer .value") == "0 L" and tab.count(css("#warning")) == 0
}

test "what can be spared allows for a depot that's laid on the same day" {
  tab = open_log([out(300, 15_100)])
  tab.type("Fuel drawn (L)", "100")
  tab.click("Hand that over")
  tab.type("Left in a depot (L)", "12000")
  expect words_in(tab, ".suggestion") == "You can spare 22,800 L. Hand that over"
  expect words_in(tab, ".preview") == "The convoy has only 34,900 L within reach."

  // A smaller depot is part of the reserve. But after a larger burn, the 24,293 L that was accepted
  // is too much.
  tab.type("Left in a depot (L)", "10000")
  expect words_in(tab, ".suggestion") == "You can spare 24,293 L. Hand that over"
  tab.type("Fuel drawn (L)", "503")
  tab.click("Log day 2")
  expect words_in(tab, "dialog").contains("This takes 403 L out of the return reserve.")
  tab.click("Cancel")

  tab.click("Hand that over")
  tab.click("Log day 2")
  expect books(tab) == ["15,603 L", "23,890 L", "10,000 L", "507 L"]
  expect tab.count(css("#warning")) == 0
}

test "fuel can be handed over on the evening of arrival, with the whole stay kept back" {
  tab = open_log([])
  tab.type("Distance (km)", "300")
  tab.type("Fuel drawn (L)", "15100")

  // Of 34,900 L, the way home takes 10,397 and the stay takes 220.
  expect words_in(tab, ".suggestion") == "You can spare 24,283 L. Hand that over"
  tab.click("Hand that over")
  expect tab.count(css("[data-tone=caution]")) == 0
  tab.type("Handed over (L)", "24284")
  expect words_in(tab, "[data-tone=caution]")
    == "The way home dips 1 L into the fuel that's kept for storms."
}

test "the advice in a correction doesn't count the day twice" {
  at_station = open_log([out(300, 15_100), halt(100, 10_000)])
  at_station.click("Correct day 2")
  expect words_in(at_station, "dialog .suggestion") == "You can spare 24,293 L. Hand that over"

  on_trail = open_log([out(100, 5100, depot: 1000)])
  on_trail.click("Correct day 1")
  expect words_in(on_trail, "dialog .suggestion")
    == "Leaving 3,083 L here adds 669 L to the offer. Leave that"
}

test "one liter too many is questioned, even in a correction to the last day" {
  tab = open_log([out(300, 15_100), halt(100, 24_294)])
  tab.click("Correct day 2")
  tab.click("Save")
  expect words_in(tab, "dialog").contains("This takes 1 L out of the return reserve.")
}

test "a handover that's impossible is refused, and not questioned" {
  tab = open_log([out(300, 15_100)])
  tab.type("Fuel drawn (L)", "100")
  tab.type("Handed over (L)", "34801")
  tab.click("Log day 2")
  expect tab.count(css("dialog")) == 0 and books(tab)[1] == "0 L"
  expect words_in(tab, ".preview") == "The convoy has only 34,900 L within reach."
}

test "a correction to an earlier day that eats into the reserve gets only the warning" {
  tab = open_log([out(300, 15_100), halt(100, 24_293), halt(100)])
  correct(tab, 2, "burned", "200")
  expect tab.count(css("dialog")) == 0 and books(tab)[0] == "15,400 L"
  expect words_in(tab, "#warning").ends_with("into the fuel that's kept for storms.")
}

test "handing over too much can be logged, and leaves a warning" {
  tab = open_log([out(300, 15_100)])
  tab.type("Fuel drawn (L)", "100")
  tab.type("Handed over (L)", "24500")
  tab.click("Log day 2")
  tab.click("Log it anyway")
  expect words_in(tab, "#warning")
    == "The way home dips 176 L into the fuel that's kept for storms."
}

test "a depot is counted on the day that it's reached, and as much as is found" {
  tab = open_log([out(100, 5000, depot: 8000), out(100, 4000)])
  tab.click("Drove back")
  log_drive(tab, 3, "99", "4000")
  expect books(tab) == ["13,000 L", "0 L", "8,000 L", "29,000 L"]

  tab.type("Distance (km)", "1")
  tab.type("Recovered from day 1's depot (L)", "7500")
  log_drive(tab, 4, "1", "150")
  expect books(tab) == ["13,150 L", "0 L", "500 L", "36,350 L"]
}

test "driving to a depot on its own fuel is pointed out" {
  tab = open_log([out(100, 5100, depot: 20_000), out(200, 7000), halt(100, 17_800)])
  expect books(tab)[3] == "0 L"
  tab.click("Drove back")
  tab.type("Distance (km)", "200")
  tab.type("Fuel drawn (L)", "5000")
  expect tab.texts(css("[data-tone=caution]"))
    == ["At that rate, the fuel ran out before the depot at Ridge. Check the figures."]
}

test "distance past the base doesn't hide that the fuel ran out before a depot" {
  tab = open_log([out(100, 5100, depot: 20_000), out(200, 7000), halt(100, 14_800)])
  tab.click("Drove back")
  tab.type("Distance (km)", "500")

  // The depot is two thirds of the way home, and there's 3,000 L aboard.
  for (burned, is_dry) in [("4500", false), ("4501", true)] {
    tab.type("Fuel drawn (L)", burned)
    expect words_in(tab, ".preview").contains("ran out before the depot at Ridge") == is_dry
  }
}

test "two tabs write to one log" {
  first = open_log([])
  second = open_tab("/")
  second.type("Distance (km)", "70")
  log_drive(first, 1, "100", "5000")
  log_drive(second, 2, "50", "2500")
  expect words_in(first, "#position") == "Day 2, Dec 2: at km 150, outbound"
}

test "correcting an earlier day doesn't offer fuel that a later one has handed over" {
  tab = open_log([out(300, 15_100), halt(100), halt(100, 24_000)])
  tab.click("Correct day 3")
  expect tab.is_visible("Hand that over")
  tab.click("Cancel")
  tab.click("Correct day 2")
  expect not tab.is_visible("Hand that over")
}

test "a handover that's waiting for an answer doesn't overwrite another tab's day" {
  first = open_log([out(300, 15_100)])
  first.type("Fuel drawn (L)", "100")
  first.type("Handed over (L)", "30000")
  first.click("Log day 2")
  second = open_tab("/")
  second.type("Fuel drawn (L)", "120")
  second.click("Log day 2")
  first.click("Log it anyway")
  expect books(second) == ["15,220 L", "0 L", "0 L", "34,780 L"]
}

test "a long note is kept whole" {
  tab = open_log([])
  note = "Crevasse flagged, ".repeat(20) + "so keep to the east."
  tab.paste("Note", note)
  log_drive(tab, 1, "100", "5000")
  expect tab.has_text(css("#logbook"), note)
}
