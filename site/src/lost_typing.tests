// Nothing that's typed in an entry is dropped without a word.
import json
import test_tabs { BrowserTab, css }
import ./rules/entry { Entry }
import ./rules/fixtures { back, halt, out, recovering, small_plan, taking, two_days_out }
import ./rules/logbook { Logbook }
import ./testing { books, correct, in_dialog, log_drive, open_log, saved_text, words_in }

with test_tabs

test "a mistyped handover stays through a new distance, and stops the save until it's mended" {
  tab = open_log(two_days_out)
  tab.type("Distance (km)", "100")
  tab.type("Fuel drawn (L)", "4603")
  tab.type("Handed over (L)", "20000 L")
  tab.type("Distance (km)", "")
  tab.type("Distance (km)", "104")
  tab.click("Log day 3")
  expect tab.is_visible("Log day 3") and tab.value("Handed over (L)") == "20000 L"

  tab.type("Handed over (L)", "20000")
  tab.click("Log day 3")
  expect books(tab)[3] == "15,452 L" and words_in(tab, "#offer .value") == "4,844 L"
}

test "a mistyped recovery stays through a new distance, and stops the save until it's mended" {
  tab = open_log([out(100, 5100, depot: 3000), out(100, 4800)])
  tab.click("Drove back")
  tab.type("Distance (km)", "100")
  tab.type("Fuel drawn (L)", "4000")
  tab.type("Recovered from day 1's depot (L)", "1500.5")
  tab.type("Distance (km)", "")
  tab.type("Distance (km)", "104")
  tab.click("Log day 3")
  expect tab.is_visible("Log day 3") and tab.value("Recovered from day 1's depot (L)") == "1500.5"

  tab.type("Recovered from day 1's depot (L)", "1500")
  tab.click("Log day 3")
  expect books(tab)[2..] == ["1,500 L", "34,600 L"]
}

// `kind` is a kind of day that has the amount, on the day after `at_station`.
table Amount | label: Str                         | kind: Str {
  burned     | "Fuel drawn (L)"                   | "Halt"
  delivered  | "Handed over (L)"                  | "Halt"
  left       | "Left in a depot (L)"              | "Halt"
  taken      | "Taken from day 2's depot (L)"     | "Halt"
  recovered  | "Recovered from day 1's depot (L)" | "Drove back"
}

const at_station: List<Entry> = [out(100, 5100, depot: 3000), out(200, 9000, depot: 2000)]

fn change_in_another_tab(tab: BrowserTab, entries: [Entry]) {
  tab.store(:unsent, "traverse", saved_text(entries))
}

// Fills in day 3 so that it has the amount's field, and could be logged.
fn set_up_for(tab: BrowserTab, amount: Amount) {
  tab.click("Drove back")
  tab.type("Distance (km)", "200")
  tab.click(amount.kind)
  if amount != :burned { tab.type("Fuel drawn (L)", "100") }
}

fn entry_with(amount: Amount, liters: Int) -> Entry {
  match amount {
    :burned => halt(liters)
    :delivered => halt(100, liters)
    :left => halt(100, depot: liters)
    :taken => taking(halt(100), 2, liters)
    :recovered => recovering(back(200, 100), 1, liters)
  }
}

type Upset = kind(Text) | snow | distance(Text) | camp(Text) | log(List<Entry>)

const upsets: List<Upset> = [
  :kind("Storm"), :kind("Drove on"), :kind("Drove back"), :snow,
  :distance(""), :distance("ten"), :distance("5"), :camp("290"), :camp(""),
  :log(two_days_out), :log([]), :log(at_station),
]

fn apply(tab: BrowserTab, upset: Upset) {
  match upset {
    :kind(label) => tab.click(label)
    :snow => for surface in ["soft", "firm"] { tab.click(css("[data-surface={surface}] input")) }
    :distance(text) => tab.type("Distance (km)", text)
    :camp(text) => tab.type("Camp (km from the base)", text)
    :log(entries) => change_in_another_tab(tab, entries)
  }
}

test "every amount stays in sight whatever else changes, and is logged or else stops the save" {
  set_time_limit(120s)

  (amount, text) = (each(Amount.all), each("1,500", "1500 L"))
  tab = open_log(at_station)
  set_up_for(tab, amount)
  tab.type(amount.label, text)
  for upset in upsets {
    apply(tab, upset)
    expect tab.is_visible(amount.label) and tab.value(amount.label) == text
  }

  set_up_for(tab, amount)
  tab.click("Log day 3")
  if text != "1,500" {
    expect tab.is_visible("Log day 3") and tab.value(amount.label) == text
    tab.type(amount.label, "1500")
    tab.click("Log day 3")
  }

  expected = Logbook.of(small_plan(), at_station + [entry_with(amount, 1500)])
  expect (tab.stored(:unsent, "traverse") else "").contains(json.encode(expected))
}

test "an amount that's out of range stops the save until it's cleared" {
  amount = each(Amount.all.filter(it => it != :burned))
  tab = open_log(at_station)
  set_up_for(tab, amount)
  for text in ["-1", "10000001"] {
    tab.type(amount.label, text)
    tab.click("Log day 3")
    expect tab.is_visible("Log day 3")
  }

  tab.type(amount.label, "")
  tab.click("Log day 3")
  expect tab.is_visible("Log day 4")
}

test "a distance or a position is kept through a storm or a halt, which says that it has none" {
  (label, text) = (each("Distance (km)", "Camp (km from the base)"), each("150", "15o"))
  tab = open_log([out(100, 5100)])
  tab.click("Storm")
  expect tab.count(css(".unused")) == 0
  tab.click("Drove on")
  tab.type(label, text)
  for kind in ["Storm", "Halt"] {
    tab.click(kind)
    expect words_in(tab, ".unused")
      == "A day in camp has no distance or position, so what's typed for those won't be logged."
  }

  tab.click("Drove on")
  expect tab.value(label) == text and tab.count(css(".unused")) == 0
}

test "tonight's typing is kept while a correction has the convoy home" {
  tab = open_log([out(100, 5100), back(60, 2500)])
  typed = [("Distance (km)", "40"), ("Fuel drawn (L)", "1700 L"), ("Note", "Nearly there")]
  for (label, text) in typed { tab.type(label, text) }
  correct(tab, 2, "km", "100")
  expect tab.is_visible("Home again")
  tab.click("Undo")
  for (label, text) in typed { expect tab.value(label) == text }
}

test "a correction says why it has closed, if another tab removes its day" {
  tab = open_log(at_station)
  tab.click("Correct day 2")
  tab.type(in_dialog("burned"), "9100")
  change_in_another_tab(tab, at_station[..1])
  expect words_in(tab, ".toast")
    .contains("Day 2 was removed in another tab, so its correction wasn't saved.")
}

test "the day that gets home leaves no typing behind" {
  tab = open_log([out(100, 5100), back(60, 2500)])
  log_drive(tab, 3, "40", "1700")
  tab.click("Undo")
  expect tab.value("Distance (km)") == "" and tab.value("Fuel drawn (L)") == ""
}
