// Backups to save and open, and a spreadsheet of the log.
import browser
import csv
import json
import widgets/dialog
import widgets/toasts
import ./rules/logbook { Day, Logbook }
import ./store
import ./words { days, describe }

var opening: Logbook? = none

pub fn save_backup() {
  Files.download(File([json.encode(store.log)], "traverse-day-{store.log.days.size}.json"))
}

pub fn save_unreadable_log() {
  text = store.unreadable_text()
    else return toasts.show("That log is no longer in this browser.", kind: :error)

  Files.download(File([text], "traverse-unreadable.txt"))
}

pub action open_backup(file: File) {
  queue if running

  text = await Files.read_text(file) else ""
  opened = json.try_decode<Logbook>(text)
    else return toasts.show("That file isn't a valid backup, so nothing has changed.", kind: :error)

  @opening = opened
}

// On a page that uses the router, Stet withdraws a question that the file button's handler asks.
task finish_opening {
  restart on @opening

  opened = copy @opening else return
  is_agreed = not store.has_own_work or await confirm_replacing(opened)
  if is_agreed and store.replace_log(opened) {
    toasts.show("Opened {opened.plan.name}.", kind: :success)
  }

  @opening = none
}

fn confirm_replacing(opened: Logbook) -> Bool {
  await dialog.confirm(
    "Replace the current log?",
    detail: "It has {days(store.log.days.size)}, and the backup of {opened.plan.name} has {days(opened.days.size)}.",
    accept: "Replace it",
    is_destructive: true,
  )
}

const headings: List<Text> = [
  "Day", "Date", "Conditions", "Driven (km)", "Camp (km)", "Burned (L)", "Left in depot (L)",
  "Picked up (L)", "Delivered (L)", "Aboard (L)", "Note",
]

pub fn save_spreadsheet() {
  var sheet = csv.Writer.for_people(',')
  sheet.write_row(headings)
  for day in store.log.days { sheet.write_row(cells(store.log, day)) }

  // Excel needs this mark to read the file as UTF-8.
  Files.download(File(["\u{feff}{sheet.take_text()}"], "traverse-day-{store.log.days.size}.csv"))
}

fn cells(log: Logbook, day: Day) -> List<Text> {
  (entry, evening) = (day.entry, day.evening)
  picked_up = day.pickups().sum(pickup => pickup.liters)

  [
    "{evening.day}",
    "{log.plan.date_of(evening.day)}",
    describe(entry.activity),
    "{entry.drive()?.km else 0}",
    "{evening.km}",
    "{entry.burned}",
    "{entry.left_in_depot}",
    "{picked_up}",
    "{entry.delivered}",
    "{evening.aboard}",
    entry.note,
  ]
}
