// Steps that the page tests share.
import json
import test_tabs { BrowserTab, css, open_tab }
import ./rules/entry { Entry }
import ./rules/fixtures { small_plan }
import ./rules/logbook { Logbook }
import ./rules/plan { Plan }

pub fn saved_text(entries: [Entry], plan: Plan = small_plan()) -> Text {
  "\{\"log\":{json.encode(Logbook.of(plan, entries))}}"
}

pub fn open_log(entries: [Entry], plan: Plan = small_plan()) -> BrowserTab {
  tab = open_tab("/")
  tab.store(:unsent, "traverse", saved_text(entries, plan))
  tab.reload()
  tab
}

// Burned, delivered, in depots and still aboard.
pub fn books(tab: BrowserTab) -> List<Text> { tab.texts(css("#balance dd")) }

// Unlike `has_text`, this takes a no-break space for a plain one.
pub fn words_in(tab: BrowserTab, selector: Str) -> Text { tab.texts(css(selector)).join(" | ") }

pub fn log_drive(tab: BrowserTab, day: Int, km: Str, burned: Str) {
  tab.type("Distance (km)", km)
  tab.type("Fuel drawn (L)", burned)
  tab.click("Log day {day}")
}

pub fn choose_backup(tab: BrowserTab, bytes: [u8]) {
  tab.add_file("backup.json", "application/json", bytes)
  tab.type(css("input[type=file]"), "backup.json")
}
