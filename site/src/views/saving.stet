// Saves an entry, after the questions that it calls for.
import widgets/dialog
import ../rules/entry { Entry }
import ../rules/hints
import ../rules/logbook { Logbook }
import ../store
import ../words { liters }

// A save is called off if the leader says no, or another tab has changed the log first.
pub type Outcome = saved | refused | called_off

// `overwrites` says that another tab has changed the day since its form was opened.
pub fn save_entry(day: Int, entry: Entry, overwrites: Bool) -> Outcome {
  seen = copy store.log
  if overwrites and not await confirm_overwriting(day) { return :called_off }
  if not await confirm_handover(seen, day, entry) { return :called_off }

  is_saved = store.write_entry(seen, day, entry) catch _ { return :refused }
  if is_saved { :saved } else { :called_off }
}

fn confirm_overwriting(day: Int) -> Bool {
  await dialog.confirm(
    "Replace the other tab's correction?",
    detail: "Day {day} has been changed in another tab since you opened it here.",
    accept: "Replace it",
    is_destructive: true,
  )
}

// The log has to take what really happened, so handing over too much is questioned and not refused.
// A day before the last isn't, since the question would ignore what's been done since.
pub fn confirm_handover(log: Logbook, day: Int, entry: Entry) -> Bool {
  claim if succeeds and result and day >= log.days.size {
    hints.taken_from_reserve(_, entry) returned 0 or dialog.confirm returned true
  }

  if day < log.days.size { return true }
  taken = hints.taken_from_reserve(log.through(day - 1), entry)
  if taken == 0 { return true }

  await dialog.confirm(
    "Log more than can be spared?",
    detail: "This takes {liters(taken)} out of the return reserve.",
    accept: "Log it anyway",
    is_destructive: true,
  )
}
