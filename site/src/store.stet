// The log that's saved in this browser, and all that follows from it.
import json { Json }
import locale
import storage
import time
import extra/undo
import widgets/toasts
import ./rules/entry { Entry }
import ./rules/forecast { Forecast }
import ./rules/logbook { Logbook }
import ./rules/plan { Plan }
import ./sample { is_untouched_sample, sample_log }

data Saved { log: Logbook, is_sample: Bool = false }
Saved is Json

const slot_key = "traverse"

var opened_on = today()
var history = undo.History<Saved>.new(max_steps: 100)
var rewound_to: Int? = none

live slot = storage.slot(
  slot_key,
  Saved { log: sample_log(@opened_on), is_sample: true },
  area: :unsent,
  on.outside_change: @history.clear(),
)

pub live log = @slot.value.log
pub live latest = Forecast.of(@log)

// The top of the page can show the forecast of an earlier evening.
pub live shown_day: Int = min(@rewound_to else @log.days.size, @log.days.size)
pub live is_looking_back = @shown_day < @log.days.size
pub live shown = if @is_looking_back { Forecast.of(@log.through(@shown_day)) } else { @latest }

pub live is_unreadable = @slot.is_unreadable
pub live is_sample = @slot.value.is_sample
pub live has_own_work = not is_untouched_sample(@log)
pub live can_undo = @history.can_undo()
pub live can_redo = @history.can_redo()

pub fn today() -> time.Date { locale.local_date(Clock.now()) else time.date(Clock.now()) }

// If another tab has saved over that text meanwhile, the slot has kept a copy of it.
pub fn unreadable_text() -> Text? {
  @slot.read_again()
  Storage.get(:unsent, if @is_unreadable { slot_key } else { "{slot_key}.unread" })
}

pub fn look_back(day: Int) {
  @rewound_to = if day < @log.days.size { day } else { none }
}

pub fn show_tonight() { @rewound_to = none }

// Each of these returns false, and tells the leader, if another tab has changed the log first.
// `seen` is the log that the entry was checked against.
pub fn write_entry(seen: Logbook, day: Int, entry: Entry) -> Bool {
  check_unchanged(seen) and revise(seen.with_entry(day, entry))
}

pub fn remove_last_day() -> Bool { revise(@log.through(@log.days.size - 1)) }
pub fn change_plan(plan: Plan) -> Bool { revise(Logbook.of(plan, @log.entries())) }
pub fn start_traverse(plan: Plan) -> Bool { replace_log(Logbook(plan)) }
pub fn replace_log(other: Logbook) -> Bool { save(Saved { log: other }) }

fn revise(revised: Logbook) -> Bool { save(Saved { ..@slot.value, log: revised }) }

fn save(next: Saved) -> Bool {
  if not check_unchanged(copy @log) { return false }
  if next == @slot.value { return true }
  @history.record(@slot.value)
  @slot.set(next)
  show_tonight()
  true
}

pub fn undo_change() {
  var saved = copy @slot.value
  if check_unchanged(saved.log) and @history.undo(edit saved) { @slot.set(saved) }
}

pub fn redo_change() {
  var saved = copy @slot.value
  if check_unchanged(saved.log) and @history.redo(edit saved) { @slot.set(saved) }
}

// A tab that has been frozen may not have heard of another's saves, so this looks for itself.
fn check_unchanged(seen: Logbook) -> Bool {
  @slot.read_again()
  if @log == seen { return true }
  toasts.show("The log was changed in another tab, so this wasn't saved.", kind: :error)
  false
}
