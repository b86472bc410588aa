// A made-up traverse for the first visit, loosely after the route from McMurdo to the South Pole.
import time
import ./rules/entry { Drive, Entry, Surface }
import ./rules/logbook { Logbook }
import ./rules/plan { Guesses, Leg, Plan }
import ./rules/units { DailyKm, Liters }

pub fn sample_plan(departure: time.Date) -> Plan {
  Plan {
    name: "South Pole Traverse",
    base: "McMurdo",
    departure,
    loaded: 640_000,
    dry_tonnes: 420,
    requested: 300_000,
    route: [
      Leg { to: "Ross Ice Shelf", km: 430, surface: :firm },
      Leg { to: "Snow Swamp", km: 230, surface: :soft },
      Leg { to: "Leverett Glacier", km: 340, surface: :firm },
      Leg { to: "Plateau", km: 180, surface: :ice },
      Leg { to: "Sastrugi Park", km: 240, surface: :sastrugi },
      Leg { to: "South Pole", km: 240, surface: :soft },
    ],
    margin_percent: 10,
    storm_days_in_hand: 5,
    station_days: 4,
    guesses: Guesses { drive_km: 85, drive_liters: 9000, camp_liters: 450, storm_liters: 1100 },
  }
}

const entries: List<Entry> = [
  drove(72, :firm, 8350, note: "Radar ahead through the shear zone."),
  drove(91, :firm, 10_240),
  drove(88, :firm, 9690),
  drove(66, :sastrugi, 9410, note: "Rough going off Minna Bluff."),
  drove(93, :firm, 10_180),
  drove(52, :soft, 9320, depot: 22_000, note: "Two bladders flagged east of the trail."),
  Entry { activity: :storm, burned: 1420, note: "45 knots. Engines idling all night." },
  Entry { activity: :storm, burned: 1560, note: "Still blowing. Dug out the sleds twice." },
  drove(41, :soft, 7590, note: "Fresh drift, double-heading the heavy sleds."),
  drove(48, :soft, 8180),
  drove(55, :soft, 9140),
  drove(86, :firm, 8710),
  Entry { activity: :halt, burned: 520, note: "Changed a track on number 6." },
  drove(95, :firm, 9380, depot: 41_000, note: "Mountains in sight."),
  drove(69, :sastrugi, 8620),
]

fn drove(
  km: DailyKm,
  surface: Surface,
  burned: Liters,
  depot: Liters = 0,
  note: Str = "",
) -> Entry {
  activity = entry.Activity.drive(Drive { km, surface, heading: :outbound })
  Entry { activity, burned, left_in_depot: depot, note }
}

// It's dated so that the next entry is today's.
pub fn sample_log(today: time.Date) -> Logbook {
  departure = today.plus_days(-entries.size) else panic("the calendar goes back that far")
  Logbook.of(sample_plan(departure), entries) catch _ { panic("the sample keeps the rules") }
}

pub fn is_untouched_sample(log: Logbook) -> Bool {
  log.plan == sample_plan(log.plan.departure) and log.entries() == entries
}
