// The log that's saved in this browser, and all that follows from it.
import json { Json }
import locale
import storage
import time
import extra/undo
import ./rules/entry { Entry }
import ./rules/forecast { Forecast }
import ./rules/logbook { Logbook }
import ./rules/plan { Plan }
import ./sample { sample_log }

data Saved { log: Logbook, is_sample: Bool = false }
Saved is Json

var opened_on = today()
var history = undo.History<Saved>.new(max_steps: 100)
var rewound_to: Int? = none

live slot = storage.slot(
  "traverse",
  Saved { log: sample_log(@opened_on), is_sample: true },
  area: :unsent,
  on.outside_change: @history.clear(),
)

pub live log = @slot.value.log
pub live latest = Forecast.of(@log)

// The top of the page can show the forecast of an earlier evening.
pub live shown_day: Int = min(@rewound_to else @log.days.size, @log.days.size)
pub live is_looking_back = @shown_day < @log.days.size
pub live shown = if @is_looking_back { Forecast.of(@log.through(@shown_day)) } else { @latest }

pub live is_unreadable = @slot.is_unreadable
pub live is_sample = @slot.value.is_sample
pub live has_own_entries = not @is_sample and not @log.days.is_empty()
pub live can_undo = @history.can_undo()
pub live can_redo = @history.can_redo()

pub fn today() -> time.Date { locale.local_date(Clock.now()) else time.date(Clock.now()) }

pub fn look_back(day: Int) {
  @rewound_to = if day < @log.days.size { day } else { none }
}

pub fn show_tonight() { @rewound_to = none }

pub fn write_entry(day: Int, entry: Entry) { revise(@log.with_entry(day, entry)) }
pub fn remove_last_day() { revise(@log.through(@log.days.size - 1)) }
pub fn change_plan(plan: Plan) { revise(Logbook.of(plan, @log.entries())) }
pub fn start_traverse(plan: Plan) { replace_log(Logbook(plan)) }
pub fn replace_log(other: Logbook) { save(Saved { log: other }) }

fn revise(revised: Logbook) { save(Saved { ..@slot.value, log: revised }) }

fn save(next: Saved) {
  if next == @slot.value { return }
  @history.record(@slot.value)
  @slot.set(next)
  show_tonight()
}

pub fn undo_change() {
  var saved = copy @slot.value
  if @history.undo(edit saved) { @slot.set(saved) }
}

pub fn redo_change() {
  var saved = copy @slot.value
  if @history.redo(edit saved) { @slot.set(saved) }
}
