// The log that's saved in this browser, and all that follows from it.
import json { Json }
import locale
import storage
import time
import ./rules/entry { Entry }
import ./rules/forecast { Forecast }
import ./rules/logbook { Logbook }
import ./sample { sample_log }

data Saved { log: Logbook, is_sample: Bool = false }
Saved is Json

var opened_on = today()

live slot =
  storage.slot("traverse", Saved { log: sample_log(@opened_on), is_sample: true }, area: :unsent)

pub live log = @slot.value.log
pub live ahead = Forecast.of(@log)

pub fn today() -> time.Date { locale.local_date(Clock.now()) else time.date(Clock.now()) }

pub fn write_entry(day: Int, entry: Entry) {
  @slot.change(saved => saved.log = saved.log.with_entry(day, entry))
}
