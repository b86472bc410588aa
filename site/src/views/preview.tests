import ../rules/fixtures { back, camped_at, out, recovering, small_plan, storm }

type Gap = Int where 1 <= it <= 30
type Little = Int where 0 <= it <= 300

// Drives the day a kilometer at a time, and returns the first depot that it comes to in debt.
fn first_depot_missed(day: Day, driven: Int) -> Int? {
  var had: Int = day.morning.aboard
  for gone in 0..=driven {
    here = day.evening.depots.filter(depot => depot.km == day.morning.km - gone)
    if not here.is_empty() and day.entry.burned * gone > had * driven { return here[0].km }
    had += here.sum(depot => depot.recovered)
  }

  none
}

test "a day gets a caution just when it burns a depot's fuel before getting there" (
  gaps: (Gap, Gap, Gap),
  aboard: Little,
  found: Little,
  burned: Little,
  odometer: Gap?,
) {
  // The day passes one depot of 1,000 L that has only `found` in it, and then a full one.
  log = Logbook.of(small_plan(), [
    out(150, 48_000 - aboard, depot: 1000),
    out(gaps.0, 0, depot: 1000),
    out(gaps.1, 0),
  ])

  driven = gaps.0 + gaps.1 + gaps.2 - 1
  drive = odometer.map(km => camped_at(log.convoy.km - driven, back(km * 3, burned * 3)))
    else back(driven, burned * 3)
  entry = recovering(drive, 2, found)
  missed = first_depot_missed(log.with_entry(4, entry).days[3], driven)

  expect remarks(log, 4, entry).first_where(it => it.text.contains("ran out before"))?.text
    == missed.map(
      km => "At that rate, the fuel ran out before the depot at km {km}. Check the figures."
    )
}

test "the leader is told to lengthen the plan just when the day goes past the station" {
  (earlier, entry, is_told) = each(
    (storm(200), out(390, 19_600), true),
    (storm(200), out(300, 15_100), false),
    (storm(200), camped_at(301, out(290, 15_100)), true),
    (storm(200), camped_at(300, out(390, 19_600)), true),
    (storm(200), camped_at(299, out(390, 19_600)), false),
    (out(300, 15_100), out(1, 100), true),
    (out(300, 15_100), back(390, 9000), false),
  )

  said = remarks(Logbook.of(small_plan(), [earlier]), 2, entry)
  expect said.any(it => it.text.ends_with("If the route is really longer, lengthen the plan."))
    == is_told
}

test "a position is doubted just when it gains over 20 km more than was driven, either way" {
  (entry, is_doubted) = each(
    (camped_at(270, out(100, 4700)), false),
    (camped_at(271, out(100, 4700)), true),
    (camped_at(30, back(100, 4700)), false),
    (camped_at(29, back(100, 4700)), true),
    (camped_at(160, out(100, 4700)), false),
    (storm(200), false),
  )

  said = remarks(Logbook.of(small_plan(), [out(150, 7600)]), 2, entry)
  expect said.any(it => it.text.ends_with("Check the position.")) == is_doubted
}
