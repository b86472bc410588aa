import ./fixtures { halt, out, small_plan, storm }

fn three_days() -> Logbook {
  Logbook.of(small_plan(), [out(150, 8000, depot: 2000), out(150, 7000), halt(100, 30_000)])
}

test "a correction carries through the later days" {
  log = three_days().with_entry(1, out(150, 9000, depot: 2000))
  expect log.days.map(day => day.evening.aboard) == [39_000, 32_000, 1900]
}

test "a correction that makes a later day impossible names that day" {
  expect three_days().with_entry(1, out(150, 13_000)) fails Conflict {
    day: 3,
    refusal: :not_enough_fuel(30_000),
  }

  expect three_days().with_entry(2, storm(0)) fails Conflict { day: 3, refusal: :not_at_station }
}

test "an earlier evening knows nothing of later ones" {
  expect three_days().through(0).convoy.aboard == 50_000
  expect three_days().through(1).convoy.aboard == 40_000
  expect three_days().through(9) == three_days()
}

test "a saved log reads back, unless it spends fuel that it never had" {
  saved = json.encode(three_days())
  expect json.try_decode<Logbook>(saved) == three_days()
  expect json.try_decode<Logbook>(saved.replace("30000", "33000")) is none
  expect json.try_decode<Logbook>(saved.replace("8000", "-8000")) is none
}

// The first release wrote this, and people have backups like it.
const first_backup: [u8] = embed "first_backup.json"

test "a backup from the first release still opens, and is saved as it was" {
  log = json.decode<Logbook>(first_backup)
  expect log.days.map(day => day.evening.aboard) == [33_000, 32_800, 12_700, 11_200]

  // Each entry has since gained a list of withdrawals, and the plan its cargo.
  expect json.encode(log)
    == first_backup.utf8_lossy()
      .trim()
      .replace(`"note"`, `"withdrawals":[],"note"`)
      .replace(`"requested"`, `"station_cargo_tonnes":0,"home_cargo_tonnes":0,"requested"`)
}

test "the plan gives dates and places" {
  expect "{small_plan().date_of(32)}" == "2027-01-01"
  expect small_plan().waypoints().map(it => "{it.name} {it.km}")
    == ["Coast 0", "Ridge 100", "Dome 300"]
}
