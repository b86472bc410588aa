// Whole traverses that are made up from a seed, for tests that need many varied evenings.
import random
import ./convoy { DepotState, Trip }
import ./course { fuel_waiting }
import ./entry { Drive, Entry, Heading, ShortPickup, Surface, Withdrawal }
import ./fixtures { small_plan }
import ./forecast { Forecast }
import ./logbook { Logbook }
import ./plan { Guesses, Leg, Plan }
import ./units { Km, Liters }

fn made_up_plan(edit rng: random.Rng) -> Plan {
  (drive_liters, camp_liters) = (3000 + rng.below(2000), 50 + rng.below(200))
  empty_liters: Liters? = match rng.below(8) {
    0 => camp_liters + 1
    1 => drive_liters
    2..=4 => drive_liters - rng.below(drive_liters - camp_liters)
    else => none
  }

  Plan {
    ..small_plan(),
    loaded: 15_000 + rng.below(60_000),
    dry_tonnes: 20 + rng.below(60),
    station_cargo_tonnes: rng.below(2) * rng.below(60),
    home_cargo_tonnes: rng.below(2) * rng.below(60),
    route: List.filled_by(1 + rng.below(3), _ => Leg {
      to: "Camp",
      km: 40 + rng.below(100),
      surface: Surface.all[rng.below(4)],
    }),
    margin_percent: rng.below(40),
    storm_days_in_hand: rng.below(8),
    station_days: rng.below(4),
    guesses: Guesses {
      drive_km: 60 + rng.below(60),
      drive_liters,
      empty_liters,
      camp_liters,
      storm_liters: 100 + rng.below(500),
    },
  }
}

// The convoy mostly drives on, lingers at the station, and now and then turns around.
fn made_up_entry(edit rng: random.Rng, log: Logbook) -> Entry {
  convoy = log.convoy
  turns = convoy.is_at_station() or rng.below(12) == 0
  heading = if turns == (convoy.heading == :outbound) { Heading.homeward } else { :outbound }
  var drive = Drive { km: 20 + rng.below(100), surface: Surface.all[rng.below(4)], heading }
  if rng.below(3) == 0 {
    gained = drive.km * (70 + rng.below(40)) / 100
    drive.camp_km =
      Km.of(if heading == :outbound { convoy.km + gained } else { convoy.km - gained })
  }

  var entry = match rng.below(if convoy.is_at_station() { 4 } else { 12 }) {
    0 => Entry { activity: :storm, burned: rng.below(800) }
    1 | 2 => Entry { activity: :halt, burned: rng.below(300) }
    else => Entry { activity: :drive(drive), burned: drive.km * rng.below(80) }
  }

  if rng.below(3) == 0 { entry.left_in_depot = rng.below(convoy.aboard / 3 + 1) }
  if convoy.km_after(entry.activity) == convoy.station_km {
    entry.delivered = rng.below(convoy.aboard / 2 + 1)
  }

  for depot in convoy.depots {
    if convoy.reaches(depot, entry.activity) and rng.below(3) == 0 {
      entry.short_pickups.push(ShortPickup {
        laid_on: depot.laid_on,
        recovered: depot.remaining() / 2,
      })
    }

    if entry.drive() is none and depot.km == convoy.km and depot.state != :dug_up {
      liters = if rng.below(4) == 0 { depot.remaining() } else { rng.below(depot.remaining() + 1) }
      entry.withdrawals.push(Withdrawal { laid_on: depot.laid_on, liters })
    }
  }

  entry
}

// The forecast on each evening of one traverse.
pub fn made_up_traverse(seed: u32) -> List<Forecast> {
  var rng = random.new(seed)
  var log = Logbook(made_up_plan(edit rng))
  var forecasts: List<Forecast> = [Forecast.of(log)]
  for _ in 0..20 {
    log = log.with_entry(log.days.size + 1, made_up_entry(edit rng, log)) catch _ { continue }
    forecasts.push(Forecast.of(log))
  }

  forecasts
}

test "the made-up traverses get into every kind of state" {
  seen = List.filled_by(100, seed => u32(seed)).flat_map(made_up_traverse)
  expect seen.count(it => it.handover.offer > 0 and it.log.convoy.in_depots() > 0) >= 50
  expect seen.count(it => fuel_waiting(it.log.convoy.depots, it.log.convoy.station_km) > 0) >= 20
  for state in [DepotState.waiting, :dropped] {
    expect seen.any(
      it => it.log.convoy.depots.any(depot => depot.state == state and depot.recovered > 0)
    )
  }

  for heading in Heading.all {
    for trip in Trip.all {
      expect seen.any(it => {
        convoy = it.log.convoy
        convoy.heading == heading and 0 < convoy.km < convoy.station_km and convoy.trip == trip
      })
    }

    outlooks = seen.filter(it => it.log.convoy.heading == heading).map(it => it.outlook())
    expect outlooks.has(:sound)
      and outlooks.has(:thin)
      and outlooks.any(it => it is :dry_homeward(_))
    expect outlooks.any(it => it is :dry_outbound(_) | :finished)
  }
}
