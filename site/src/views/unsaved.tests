// What becomes of typing that hasn't been saved: what asks before it's lost, and what it outlasts.
import json
import test_tabs { BrowserTab, css, open_tab }
import ../rules/entry { Entry }
import ../rules/fixtures {
  back, halt, out, recovering, small_plan, taking, three_days_out, two_days_out,
}
import ../rules/logbook { Logbook }
import ../testing { books, correct, in_dialog, log_drive, open_log, saved_text, words_in }

with test_tabs

// `opener` is the button that opens the form's dialog, and `refused` is a number that it won't
// save.
table Form | opener: Str?    | field: Str               | refused: Str | submit: Str {
  tonight  | none            | "#tonight [name=burned]" | "99000"      | "Log day 3"
  day      | "Correct day 1" | "dialog [name=burned]"   | "99000"      | "Save"
  plan     | "Plan"          | "dialog [name=loaded]"   | "1"          | "Save the plan"
  traverse | "New traverse"  | "dialog [name=loaded]"   | "0"          | "Start the traverse"
}

fn open_form(form: Form) -> BrowserTab {
  tab = open_log([out(100, 5000, depot: 3000)])
  log_drive(tab, 2, "200", "9000")
  if form.opener is some(button) { tab.click(button) }
  tab
}

fn with_typing(form: Form, was_refused: Bool = false) -> BrowserTab {
  tab = open_form(form)
  tab.type(css(form.field), form.refused)
  if was_refused { tab.click(form.submit) }
  tab
}

fn after_a_handover() -> BrowserTab { open_log(three_days_out + [halt(100, 20_000)]) }

// Escape and a reload ask first.

test "the browser asks before it leaves any form that has unsaved typing" {
  set_time_limit(120s)

  tab = with_typing(each(Form.all), was_refused: each(false, true))
  tab.reload()
  expect tab.browser_messages() == ["Leave site?"]
}

test "Escape asks before it closes any dialog that has unsaved typing" {
  set_time_limit(120s)

  form = each(Form.all.filter(it => it.opener is not none))
  tab = with_typing(form, was_refused: each(false, true))
  tab.press("escape")
  tab.click("Keep editing")
  expect tab.value(css(form.field)) == form.refused
  tab.press("escape")
  tab.click("Discard")
  expect tab.count(css("dialog")) == 0
}

test "Escape doesn't throw away a plan that's being typed" {
  tab = open_log([])
  tab.click("Plan")
  tab.type("Name", "Dome C resupply")
  tab.press("escape")
  expect tab.is_visible("Save the plan")
}

test "nothing is asked if there's nothing to lose" {
  tab = open_form(each(Form.all))
  tab.press("escape")
  expect tab.count(css("dialog")) == 0
  tab.reload()
  expect tab.browser_messages().is_empty()
}

test "Escape asks about a corrected handover or note, and keeps it on request" {
  (label, text) = each(("Handed over (L)", "21000"), ("Note", "Two bladders"))
  tab = after_a_handover()
  tab.click("Correct day 4")
  tab.type(label, text)
  tab.press("escape")
  tab.click("Keep editing")
  expect tab.value(label) == text
}

test "Escape and a reload ask about an amount that a suggestion filled in" {
  tab = after_a_handover()
  tab.click("Correct day 4")
  tab.click("Hand that over")
  tab.press("escape")
  tab.click("Keep editing")
  tab.reload()
  expect tab.browser_messages() == ["Leave site?"]
}

test "the browser asks before it leaves a note that's all that's been typed tonight" {
  tab = after_a_handover()
  tab.type("Note", "Two bladders")
  tab.reload()
  expect tab.browser_messages() == ["Leave site?"]
}

// Between them, the forms for these logs' last days and next days have every field and suggestion.
const varied_logs: List<List<Entry>> = [
  [out(100, 5100)],
  [out(300, 15_100, depot: 2000), halt(100)],
  [out(100, 5100, depot: 3000), out(100, 4800), back(100, 4000)],
]

// These are read from the form, so a control that's added later is tried too.
fn controls_in(tab: BrowserTab, form: Str) -> List<Text> {
  ["{form} label:not(:has(:checked))", "{form} .suggestion button"].flat_map(selector => {
    tab.texts(css(selector)).map(text => css(selector, text: text))
  })
}

// A click makes a choice or takes a suggestion, and the key changes a field.
fn change(tab: BrowserTab, control: Str) {
  tab.click(control)
  tab.press("7")
}

test "Escape asks after a change to any one control of a correction, and not before" {
  set_time_limit(120s)

  entries = each(varied_logs)
  tab = open_log(entries)
  tab.click("Correct day {entries.size}")
  controls = controls_in(tab, "dialog")
  expect controls.size >= 9
  for control in controls {
    tab.press("escape")
    expect tab.count(css("dialog")) == 0
    tab.click("Correct day {entries.size}")
    change(tab, control)
    tab.press("escape")
    tab.click("Discard")
    tab.click("Correct day {entries.size}")
  }
}

test "a reload asks after a change to any one control of tonight's entry" {
  set_time_limit(120s)

  tab = open_log(each(varied_logs[..2]))
  controls = controls_in(tab, "#tonight")
  expect controls.size >= 8
  for i, control in controls {
    change(tab, control)
    tab.reload()
    expect tab.browser_messages() == List.filled(i + 1, "Leave site?")
  }
}

test "nothing is asked once each change has been taken back, or saved" {
  tab = after_a_handover()
  tab.click("Correct day 4")
  for text in ["21000", "20000"] { tab.type("Handed over (L)", text) }
  for text in ["5", ""] { tab.type("Left in a depot (L)", text) }
  tab.press("escape")
  expect tab.count(css("dialog")) == 0

  tab.type("Fuel drawn (L)", "100")
  tab.click("Log day 5")
  tab.click("Drove back")
  tab.click("Halt")
  tab.reload()
  expect tab.browser_messages().is_empty()
}

test "an untouched form asks nothing when the days before it change" {
  tab = open_log([out(200, 10_000), out(100, 5000, surface: :soft)])
  tab.click("Correct day 2")
  tab.click("Remove this day")
  expect words_in(tab, ".toast") == "Removed day 2. ×"
  tab.reload()
  expect tab.browser_messages().is_empty()
}

// An amount outlasts a change to the rest of its form.

test "a mistyped handover stays through a new distance, and stops the save until it's mended" {
  tab = open_log(two_days_out)
  tab.type("Distance (km)", "100")
  tab.type("Fuel drawn (L)", "4603")
  tab.type("Handed over (L)", "20000 L")
  tab.type("Distance (km)", "")
  tab.type("Distance (km)", "104")
  tab.click("Log day 3")
  expect tab.is_visible("Log day 3") and tab.value("Handed over (L)") == "20000 L"

  tab.type("Handed over (L)", "20000")
  tab.click("Log day 3")
  expect books(tab)[3] == "15,452 L" and words_in(tab, "#offer .value") == "4,844 L"
}

test "a mistyped recovery stays through a new distance, and stops the save until it's mended" {
  tab = open_log([out(100, 5100, depot: 3000), out(100, 4800)])
  tab.click("Drove back")
  tab.type("Distance (km)", "100")
  tab.type("Fuel drawn (L)", "4000")
  tab.type("Recovered from day 1's depot (L)", "1500.5")
  tab.type("Distance (km)", "")
  tab.type("Distance (km)", "104")
  tab.click("Log day 3")
  expect tab.is_visible("Log day 3") and tab.value("Recovered from day 1's depot (L)") == "1500.5"

  tab.type("Recovered from day 1's depot (L)", "1500")
  tab.click("Log day 3")
  expect books(tab)[2..] == ["1,500 L", "34,600 L"]
}

// `kind` is a kind of day that has the amount, on the day after `at_station`.
table Amount | label: Str                         | kind: Str {
  burned     | "Fuel drawn (L)"                   | "Halt"
  delivered  | "Handed over (L)"                  | "Halt"
  left       | "Left in a depot (L)"              | "Halt"
  taken      | "Taken from day 2's depot (L)"     | "Halt"
  recovered  | "Recovered from day 1's depot (L)" | "Drove back"
}

const at_station: List<Entry> = [out(100, 5100, depot: 3000), out(200, 9000, depot: 2000)]

fn change_in_another_tab(tab: BrowserTab, entries: [Entry]) {
  tab.store(:unsent, "traverse", saved_text(entries))
}

// Fills in day 3 so that it has the amount's field, and could be logged.
fn set_up_for(tab: BrowserTab, amount: Amount) {
  tab.click("Drove back")
  tab.type("Distance (km)", "200")
  tab.click(amount.kind)
  if amount != :burned { tab.type("Fuel drawn (L)", "100") }
}

fn entry_with(amount: Amount, liters: Int) -> Entry {
  match amount {
    :burned => halt(liters)
    :delivered => halt(100, liters)
    :left => halt(100, depot: liters)
    :taken => taking(halt(100), 2, liters)
    :recovered => recovering(back(200, 100), 1, liters)
  }
}

type Upset = kind(Text) | snow | distance(Text) | camp(Text) | log(List<Entry>)

const upsets: List<Upset> = [
  :kind("Storm"), :kind("Drove on"), :kind("Drove back"), :snow,
  :distance(""), :distance("ten"), :distance("5"), :camp("290"), :camp(""),
  :log(two_days_out), :log([]), :log(at_station),
]

fn apply(tab: BrowserTab, upset: Upset) {
  match upset {
    :kind(label) => tab.click(label)
    :snow => for surface in ["soft", "firm"] { tab.click(css("[data-surface={surface}] input")) }
    :distance(text) => tab.type("Distance (km)", text)
    :camp(text) => tab.type("Camp (km from the base)", text)
    :log(entries) => change_in_another_tab(tab, entries)
  }
}

test "every amount stays in sight whatever else changes, and is logged or else stops the save" {
  set_time_limit(120s)

  (amount, text) = (each(Amount.all), each("1,500", "1500 L"))
  tab = open_log(at_station)
  set_up_for(tab, amount)
  tab.type(amount.label, text)
  for upset in upsets {
    apply(tab, upset)
    expect tab.is_visible(amount.label) and tab.value(amount.label) == text
  }

  set_up_for(tab, amount)
  tab.click("Log day 3")
  if text != "1,500" {
    expect tab.is_visible("Log day 3") and tab.value(amount.label) == text
    tab.type(amount.label, "1500")
    tab.click("Log day 3")
  }

  expected = Logbook.of(small_plan(), at_station + [entry_with(amount, 1500)])
  expect (tab.stored(:unsent, "traverse") else "").contains(json.encode(expected))
}

test "an amount that's out of range stops the save until it's cleared" {
  amount = each(Amount.all.filter(it => it != :burned))
  tab = open_log(at_station)
  set_up_for(tab, amount)
  for text in ["-1", "10000001"] {
    tab.type(amount.label, text)
    tab.click("Log day 3")
    expect tab.is_visible("Log day 3")
  }

  tab.type(amount.label, "")
  tab.click("Log day 3")
  expect tab.is_visible("Log day 4")
}

test "a distance or a position is kept through a storm or a halt, which says that it has none" {
  (label, text) = (each("Distance (km)", "Camp (km from the base)"), each("150", "15o"))
  tab = open_log([out(100, 5100)])
  tab.click("Storm")
  expect tab.count(css(".unused")) == 0
  tab.click("Drove on")
  tab.type(label, text)
  for kind in ["Storm", "Halt"] {
    tab.click(kind)
    expect words_in(tab, ".unused")
      == "A day in camp has no distance or position, so what's typed for those won't be logged."
  }

  tab.click("Drove on")
  expect tab.value(label) == text and tab.count(css(".unused")) == 0
}

// Tonight's entry outlasts a change to the log.

type Interruption = undo | removal | other_tab

test "tonight's typing outlasts any change to the days before it" {
  tab = with_typing(:tonight)
  match each(Interruption.all) {
    :undo => tab.click("Undo")
    :removal => {
      tab.click("Correct day 2")
      tab.click("Remove this day")
    }
    :other_tab => {
      other = open_tab("/")
      other.type("Fuel drawn (L)", "100")
      other.type("Left in a depot (L)", "500")
      other.click("Log day 3")
    }
  }

  expect not tab.is_visible("Log day 3") and tab.value("Fuel drawn (L)") == Form.tonight.refused
}

test "tonight's typing outlasts an Undo of the day before" {
  tab = open_log([])
  log_drive(tab, 1, "100", "5000")
  tab.type("Note", "Crevasse flagged at km 140")
  tab.click("Undo")
  expect tab.value("Note") == "Crevasse flagged at km 140"
}

test "what the leader hasn't chosen follows a change to the days before it" {
  tab = open_log([out(200, 10_000), out(50, 2500)])
  tab.click("Correct day 2")
  tab.click(css("dialog label", text: "Drove back"))
  tab.click("Save")
  expect tab.is_checked("Drove back")
}

test "tonight's typing is kept while a correction has the convoy home" {
  tab = open_log([out(100, 5100), back(60, 2500)])
  typed = [("Distance (km)", "40"), ("Fuel drawn (L)", "1700 L"), ("Note", "Nearly there")]
  for (label, text) in typed { tab.type(label, text) }
  correct(tab, 2, "km", "100")
  expect tab.is_visible("Home again")
  tab.click("Undo")
  for (label, text) in typed { expect tab.value(label) == text }
}

test "typing that's kept while the convoy is home is mentioned, and asked about" {
  tab = open_log([out(100, 5100), back(60, 2500)])
  tab.type("Note", "Nearly there")
  tab.click("Correct day 2")
  tab.type("Distance (km)", "100")
  tab.click("Save")
  expect words_in(tab, "#tonight").contains("What you'd typed for the next day isn't logged.")
  tab.reload()
  expect tab.browser_messages() == ["Leave site?"]
  expect not words_in(tab, "#tonight").contains("What you'd typed")
}

test "the day that gets home leaves no typing behind" {
  tab = open_log([out(100, 5100), back(60, 2500)])
  log_drive(tab, 3, "40", "1700")
  tab.click("Undo")
  expect tab.value("Distance (km)") == "" and tab.value("Fuel drawn (L)") == ""
}

test "a correction says why it has closed, if another tab removes its day" {
  tab = open_log(at_station)
  tab.click("Correct day 2")
  tab.type(in_dialog("burned"), "9100")
  change_in_another_tab(tab, at_station[..1])
  expect words_in(tab, ".toast")
    .contains("Day 2 was removed in another tab, so its correction wasn't saved.")
}
