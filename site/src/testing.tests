// Steps that the page tests share.
import json
import test_tabs { BrowserTab, css, open_tab }
import ./rules/entry { Entry }
import ./rules/fixtures { small_plan }
import ./rules/logbook { Logbook }
import ./rules/plan { Plan }

pub fn saved_text(entries: [Entry], plan: Plan = small_plan()) -> Text {
  "\{\"log\":{json.encode(Logbook.of(plan, entries))}}"
}

pub fn open_stored(text: Str) -> BrowserTab {
  tab = open_tab("/")
  tab.store(:unsent, "traverse", text)
  tab.reload()
  tab
}

pub fn open_log(entries: [Entry], plan: Plan = small_plan()) -> BrowserTab {
  open_stored(saved_text(entries, plan))
}

// Burned, delivered, in depots and still aboard.
pub fn books(tab: BrowserTab) -> List<Text> { tab.texts(css("#balance dd")) }

// Unlike `has_text`, this takes a no-break space for a plain one.
pub fn words_in(tab: BrowserTab, selector: Str) -> Text { tab.texts(css(selector)).join(" | ") }

pub fn log_drive(tab: BrowserTab, day: Int, km: Str, burned: Str) {
  tab.type("Distance (km)", km)
  tab.type("Fuel drawn (L)", burned)
  tab.click("Log day {day}")
}

// The form behind a correction's dialog has the same labels.
pub fn in_dialog(field: Str) -> Text { css("dialog [name={field}]") }

pub fn correct(tab: BrowserTab, day: Int, field: Str, text: Str) {
  tab.click("Correct day {day}")
  tab.type(in_dialog(field), text)
  tab.click("Save")
}

pub fn choose_backup(tab: BrowserTab, bytes: [u8]) {
  tab.add_file("backup.json", "application/json", bytes)
  tab.type(css("input[type=file]"), "backup.json")
}

pub fn change_plan(tab: BrowserTab, field: Str, text: Str) {
  tab.click("Plan")
  tab.type(field, text)
  tab.click("Save the plan")
}

pub fn expected_for_100_km(tab: BrowserTab) -> Text {
  tab.type("Distance (km)", "100")
  words_in(tab, ".expected").replace("A day like this should burn about ", "")
}

pub fn expect_reserve_and_offer(tab: BrowserTab, reserve: Str, offer: Str) {
  expect words_in(tab, "#offer").contains("The return reserve is {reserve} L.")
  expect words_in(tab, "#offer .value") == "{offer} L"
}
