part of logbook

// Whether the logs are the same, but for what was handed over.
pub spec fn differ_only_in_handover(a: Logbook, b: Logbook) -> Bool {
  a.plan == b.plan
    and are_alike_but_for_handover(a.convoy, b.convoy)
    and are_days_alike(a.days, b.days)
}

pub spec fn are_days_alike(a: [Day], b: [Day]) -> Bool {
  a.size == b.size and every i, day in a { is_day_alike(day, b[i]) }
}

pub spec fn is_day_alike(a: Day, b: Day) -> Bool {
  a.morning == b.morning
    and a.entry == Entry { ..b.entry, delivered: a.entry.delivered }
    and are_alike_but_for_handover(a.evening, b.evening)
}

spec fn are_alike_but_for_handover(a: Convoy, b: Convoy) -> Bool {
  (a.day, a.km, a.heading, a.trip, a.station_km) == (b.day, b.km, b.heading, b.trip, b.station_km)
    and a.depots == b.depots
    and a.aboard + a.delivered == b.aboard + b.delivered
}

pub proof fn last_handover_changes_nothing_else(
  a: Logbook,
  b: Logbook,
  earlier: [Entry],
  entry: Entry,
) {
  require a.plan == b.plan
  require a.entries() == earlier + [entry]
  require b.entries() == earlier + [Entry { ..entry, delivered: 0 }]

  claim differ_only_in_handover(a, b)
  claim a.convoy.aboard == b.convoy.aboard - entry.delivered

  last = earlier.size
  prove a.days.size == last + 1 and b.days.size == last + 1
  prove a.days[last].entry == entry and b.days[last].entry == Entry { ..entry, delivered: 0 }
  same_start(a, b, last)
  same_day(a.days[last], b.days[last])
}

proof fn same_day(a: Day, b: Day) {
  require a.morning == b.morning and b.entry == Entry { ..a.entry, delivered: 0 }

  claim is_day_alike(a, b) and a.evening.aboard == b.evening.aboard - a.entry.delivered
}

// Replaying the same entries gives the same days.
pub proof fn same_start(a: Logbook, b: Logbook, count: Size) {
  require a.plan.route == b.plan.route and a.plan.loaded == b.plan.loaded
  require count <= a.days.size and count <= b.days.size
  require every i in 0..count { a.days[i].entry == b.days[i].entry }

  claim every i in 0..count { a.days[i] == b.days[i] }

  if count > 0 { same_start(a, b, count - 1) }
}

// Every day after one that ends at the station is on the return.
pub proof fn the_return_goes_on(log: Logbook, arrival: Size, day: Size) {
  require arrival < day < log.days.size and log.days[arrival].evening.is_at_station()

  claim log.days[day].morning.trip == :return_trip

  if day > arrival + 1 { the_return_goes_on(log, arrival, day - 1) }
}

// Whether the logs are the same but for the cargo for home, and the return has no drive yet.
pub spec fn differ_only_in_cargo_to_come(a: Logbook, b: Logbook) -> Bool {
  a.plan == Plan { ..b.plan, home_cargo_tonnes: a.plan.home_cargo_tonnes }
    and a.days == b.days
    and a.convoy == b.convoy
    and has_no_return_drive(a.days)
}

pub spec fn has_no_return_drive(days: [Day]) -> Bool {
  every day in days {
    day.morning.trip == :way_out or day.entry.activity is :storm | :halt
  }
}

// Until the return has a drive, a convoy that has reached the station is still there.
pub proof fn still_at_the_station(log: Logbook, count: Size) {
  require count <= log.days.size and has_no_return_drive(log.days)

  claim if count > 0 and log.days[count - 1].evening.trip == :return_trip {
    log.days[count - 1].evening.is_at_station()
  }

  if count > 0 { still_at_the_station(log, count - 1) }
}
