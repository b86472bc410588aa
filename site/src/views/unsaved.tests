import test_tabs { BrowserTab, css, open_tab }
import ../rules/entry { Entry }
import ../rules/fixtures { back, halt, out, three_days_out }
import ../testing { log_drive, open_log, words_in }

with test_tabs

// `opener` is the button that opens the form's dialog, and `refused` is a number that it won't
// save.
table Form | opener: Str?    | field: Str               | refused: Str | submit: Str {
  tonight  | none            | "#tonight [name=burned]" | "99000"      | "Log day 3"
  day      | "Correct day 1" | "dialog [name=burned]"   | "99000"      | "Save"
  plan     | "Plan"          | "dialog [name=loaded]"   | "1"          | "Save the plan"
  traverse | "New traverse"  | "dialog [name=loaded]"   | "0"          | "Start the traverse"
}

fn open_form(form: Form) -> BrowserTab {
  tab = open_log([out(100, 5000, depot: 3000)])
  log_drive(tab, 2, "200", "9000")
  if form.opener is some(button) { tab.click(button) }
  tab
}

fn with_typing(form: Form, was_refused: Bool = false) -> BrowserTab {
  tab = open_form(form)
  tab.type(css(form.field), form.refused)
  if was_refused { tab.click(form.submit) }
  tab
}

test "the browser asks before it leaves any form that has unsaved typing" {
  set_time_limit(120s)

  tab = with_typing(each(Form.all), was_refused: each(false, true))
  tab.reload()
  expect tab.browser_messages() == ["Leave site?"]
}

test "Escape asks before it closes any dialog that has unsaved typing" {
  set_time_limit(120s)

  form = each(Form.all.filter(it => it.opener is not none))
  tab = with_typing(form, was_refused: each(false, true))
  tab.press("escape")
  tab.click("Keep editing")
  expect tab.value(css(form.field)) == form.refused
  tab.press("escape")
  tab.click("Discard")
  expect tab.count(css("dialog")) == 0
}

test "nothing is asked if there's nothing to lose" {
  tab = open_form(each(Form.all))
  tab.press("escape")
  expect tab.count(css("dialog")) == 0
  tab.reload()
  expect tab.browser_messages().is_empty()
}

type Interruption = undo | removal | other_tab

test "tonight's typing outlasts any change to the days before it" {
  tab = with_typing(:tonight)
  match each(Interruption.all) {
    :undo => tab.click("Undo")
    :removal => {
      tab.click("Correct day 2")
      tab.click("Remove this day")
    }
    :other_tab => {
      other = open_tab("/")
      other.type("Fuel drawn (L)", "100")
      other.type("Left in a depot (L)", "500")
      other.click("Log day 3")
    }
  }

  expect not tab.is_visible("Log day 3") and tab.value("Fuel drawn (L)") == Form.tonight.refused
}

test "what the leader hasn't chosen follows a change to the days before it" {
  tab = open_log([out(200, 10_000), out(50, 2500)])
  tab.click("Correct day 2")
  tab.click(css("dialog label", text: "Drove back"))
  tab.click("Save")
  expect tab.is_checked("Drove back")
}

test "a long note is kept whole" {
  tab = open_log([])
  note = "Crevasse flagged, ".repeat(20) + "so keep to the east."
  tab.paste("Note", note)
  log_drive(tab, 1, "100", "5000")
  expect tab.has_text(css("#logbook"), note)
}

fn after_a_handover() -> BrowserTab { open_log(three_days_out + [halt(100, 20_000)]) }

test "Escape asks about a corrected handover or note, and keeps it on request" {
  (label, text) = each(("Handed over (L)", "21000"), ("Note", "Two bladders"))
  tab = after_a_handover()
  tab.click("Correct day 4")
  tab.type(label, text)
  tab.press("escape")
  tab.click("Keep editing")
  expect tab.value(label) == text
}

test "Escape and a reload ask about an amount that a suggestion filled in" {
  tab = after_a_handover()
  tab.click("Correct day 4")
  tab.click("Hand that over")
  tab.press("escape")
  tab.click("Keep editing")
  tab.reload()
  expect tab.browser_messages() == ["Leave site?"]
}

test "the browser asks before it leaves a note that's all that's been typed tonight" {
  tab = after_a_handover()
  tab.type("Note", "Two bladders")
  tab.reload()
  expect tab.browser_messages() == ["Leave site?"]
}

// Between them, the forms for these logs' last days and next days have every field and suggestion.
const varied_logs: List<List<Entry>> = [
  [out(100, 5100)],
  [out(300, 15_100, depot: 2000), halt(100)],
  [out(100, 5100, depot: 3000), out(100, 4800), back(100, 4000)],
]

// These are read from the form, so a control that's added later is tried too.
fn controls_in(tab: BrowserTab, form: Str) -> List<Text> {
  ["{form} label:not(:has(:checked))", "{form} .suggestion button"].flat_map(selector => {
    tab.texts(css(selector)).map(text => css(selector, text: text))
  })
}

// A click makes a choice or takes a suggestion, and the key changes a field.
fn change(tab: BrowserTab, control: Str) {
  tab.click(control)
  tab.press("7")
}

test "Escape asks after a change to any one control of a correction, and not before" {
  set_time_limit(120s)

  entries = each(varied_logs)
  tab = open_log(entries)
  tab.click("Correct day {entries.size}")
  controls = controls_in(tab, "dialog")
  expect controls.size >= 9
  for control in controls {
    tab.press("escape")
    expect tab.count(css("dialog")) == 0
    tab.click("Correct day {entries.size}")
    change(tab, control)
    tab.press("escape")
    tab.click("Discard")
    tab.click("Correct day {entries.size}")
  }
}

test "a reload asks after a change to any one control of tonight's entry" {
  set_time_limit(120s)

  tab = open_log(each(varied_logs[..2]))
  controls = controls_in(tab, "#tonight")
  expect controls.size >= 8
  for i, control in controls {
    change(tab, control)
    tab.reload()
    expect tab.browser_messages() == List.filled(i + 1, "Leave site?")
  }
}

test "nothing is asked once each change has been taken back, or saved" {
  tab = after_a_handover()
  tab.click("Correct day 4")
  for text in ["21000", "20000"] { tab.type("Handed over (L)", text) }
  for text in ["5", ""] { tab.type("Left in a depot (L)", text) }
  tab.press("escape")
  expect tab.count(css("dialog")) == 0

  tab.type("Fuel drawn (L)", "100")
  tab.click("Log day 5")
  tab.click("Drove back")
  tab.click("Halt")
  tab.reload()
  expect tab.browser_messages().is_empty()
}

test "an untouched form asks nothing when the days before it change" {
  tab = open_log([out(200, 10_000), out(100, 5000, surface: :soft)])
  tab.click("Correct day 2")
  tab.click("Remove this day")
  expect words_in(tab, ".toast") == "Removed day 2. ×"
  tab.reload()
  expect tab.browser_messages().is_empty()
}

test "typing that's kept while the convoy is home is mentioned, and asked about" {
  tab = open_log([out(100, 5100), back(60, 2500)])
  tab.type("Note", "Nearly there")
  tab.click("Correct day 2")
  tab.type("Distance (km)", "100")
  tab.click("Save")
  expect words_in(tab, "#tonight").contains("What you'd typed for the next day isn't logged.")
  tab.reload()
  expect tab.browser_messages() == ["Leave site?"]
  expect not words_in(tab, "#tonight").contains("What you'd typed")
}
