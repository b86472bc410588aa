import ../rules/entry { ShortPickup }
import ../rules/fixtures { back, out, small_plan }

type Gap = Int where 1 <= it <= 30
type Little = Int where 0 <= it <= 300

// Drives the day a kilometer at a time, and returns the first depot that it comes to in debt.
fn first_depot_missed(day: Day, driven: Int) -> Int? {
  var had: Int = day.morning.aboard
  for gone in 0..=driven {
    here = day.evening.depots.filter(depot => depot.km == day.morning.km - gone)
    if not here.is_empty() and day.entry.burned * gone > had * driven { return here[0].km }
    had += here.sum(depot => depot.recovered)
  }

  none
}

test "a day gets a caution just when it burns a depot's fuel before getting there" (
  gaps: (Gap, Gap, Gap),
  aboard: Little,
  found: Little,
  burned: Little,
) {
  // The day passes one depot of 1,000 L that has only `found` in it, and then a full one.
  log = Logbook.of(small_plan(), [
    out(150, 48_000 - aboard, depot: 1000),
    out(gaps.0, 0, depot: 1000),
    out(gaps.1, 0),
  ])

  driven = gaps.0 + gaps.1 + gaps.2 - 1
  short = ShortPickup { laid_on: 2, recovered: found }
  entry = Entry { ..back(driven, burned * 3), short_pickups: [short] }
  missed = first_depot_missed(log.with_entry(4, entry).days[3], driven)

  expect remarks(log, 4, entry).first_where(it => it.text.contains("ran out before"))?.text
    == missed.map(
      km => "At that rate, the fuel ran out before the depot at km {km}. Check the figures."
    )
}
