import test_tabs { css, open_tab }
import ../rules/entry { Entry }
import ../rules/fixtures { back, halt, out, recovering, storm, three_days_out }
import ../testing { books, correct, in_dialog, log_drive, open_log, words_in }

with test_tabs

const trip: List<Entry> = [
  out(200, 10_000, surface: :soft, depot: 6000),
  Entry { ..storm(300), note: "Whiteout" },
  out(100, 4000),
  halt(100, 20_000),
  recovering(back(150, 4500), 1, 5000),
]

test "the logbook lists the days, with the latest first" {
  expect open_log(trip).texts(css("#logbook tbody tr:has(button)")) == [
    "5 Dec 5 Firm snow, homeward 150 4,500 took 5,000 – 10,100",
    "4 Dec 4 Halt – 100 – 20,000 9,600",
    "3 Dec 3 Firm snow 100 4,000 – – 29,700",
    "2 Dec 2 Storm Whiteout – 300 – – 33,700",
    "1 Dec 1 Soft snow 200 10,000 left 6,000 – 34,000",
  ]

  expect words_in(open_log([]), "#logbook").contains("Nothing is logged yet.")
}

test "a day that digs up one depot and leaves another shows both" {
  tab = open_log([out(100, 5100, depot: 3000), back(20, 1000, depot: 3000)])
  expect tab.texts(css("#logbook tbody tr:has(button)"))[0]
    == "2 Dec 2 Firm snow, homeward 20 1,000 took 3,000, left 3,000 – 40,900"
}

test "a row has just the amounts that were taken and left" {
  (took, left) = (each(0, 300, 500), each(0, 300, 500))
  day = recovering(back(20, 1000, depot: left), 1, took)
  row = open_log([out(100, 5100, depot: 500), day]).texts(css("#logbook tbody tr:has(button)"))[0]
  for (verb, amount) in [("took", took), ("left", left)] {
    expect if amount > 0 { row.contains("{verb} {amount}") } else { not row.contains(verb) }
  }
}

test "saving a day untouched changes nothing" {
  tab = open_log(trip)
  before = words_in(tab, "#logbook")
  for day in 1..=5 {
    tab.click("Correct day {day}")
    tab.click("Save")
  }

  expect words_in(tab, "#logbook") == before and tab.is_disabled("Undo")
}

test "a correction carries forward, and can be undone and redone" {
  tab = open_log(trip)
  correct(tab, 2, "burned", "800")
  expect books(tab) == ["19,400 L", "20,000 L", "1,000 L", "9,600 L"]
  tab.click("Undo")
  expect books(tab) == ["18,900 L", "20,000 L", "1,000 L", "10,100 L"]
  tab.click("Redo")
  expect books(tab)[3] == "9,600 L"
}

test "a correction that breaks a later day is refused" {
  tab = open_log(trip)
  correct(tab, 2, "burned", "10000")
  expect words_in(tab, "dialog .preview")
    == "That would make day 4 impossible. The convoy has only 20,000 L within reach."
  tab.click("Cancel")
  expect books(tab)[3] == "10,100 L"
}

test "a correction can't move a handover off the station, and Cancel drops it without asking" {
  tab = open_log(three_days_out + [halt(100, 20_000)])
  correct(tab, 3, "km", "90")
  expect words_in(tab, "dialog .preview")
    == "That would make day 4 impossible. Fuel can only be handed over at the station."
  tab.click("Cancel")
  expect tab.count(css("dialog")) == 0 and books(tab)[3] == "15,352 L"
}

test "shortening a day doesn't forget that its depot was short" {
  tab = open_log(trip)
  tab.click("Correct day 5")
  tab.type(in_dialog("km"), "50")
  expect words_in(tab, "dialog .preview") == "The depot from day 1 isn't reached on that day."
}

test "only the last day can be removed" {
  tab = open_log(trip)
  tab.click("Correct day 4")
  expect not tab.is_visible("Remove this day")
  tab.press("escape")
  tab.click("Correct day 5")
  tab.click("Remove this day")
  expect books(tab) == ["14,400 L", "20,000 L", "6,000 L", "9,600 L"]
}

test "Undo can't erase another tab's entry" {
  first = open_log([])
  log_drive(first, 1, "100", "5000")
  expect not first.is_disabled("Undo")
  log_drive(open_tab("/"), 2, "50", "2500")
  expect first.is_disabled("Undo")
}

test "a correction closes for good if another tab removes its day" {
  first = open_log([out(100, 5000)])
  first.click("Correct day 1")
  second = open_tab("/")
  second.click("Correct day 1")
  second.click("Remove this day")
  log_drive(second, 1, "50", "2500")
  expect first.count(css("dialog")) == 0
}
