part of learning

// Fuel is handed over in the evening, so no drive that was learned from is any lighter for it.
pub proof fn handover_teaches_nothing(a: Logbook, b: Logbook) {
  require differ_only_in_handover(a, b)
  require learn(a) returns _ and learn(b) returns _

  claim identical(learn(a), learn(b))

  // Halts and storms are all that teach, besides the drives.
  same_stops(a.days, b.days, :halt)
  same_stops(a.days, b.days, :storm)
  camp = mean_burn(a, :halt, a.plan.guesses.camp_liters)
  same_hauls(a, b, camp)
}

proof fn same_stops(a: [Day], b: [Day], activity: Activity) {
  require are_days_alike(a, b)

  claim stops(a, activity) == stops(b, activity)

  if a.size > 0 { same_stops(a[..a.size - 1], b[..b.size - 1], activity) }
}

spec fn are_hauls_of(found: [Haul], plan: Plan, days: [Day], camp_liters: F64) -> Bool {
  opaque

  (every day in days { haul_on(plan, day, camp_liters) returns _ })
    and identical(found, days.filter_map(day => haul_on(plan, day, camp_liters)))
}

proof fn same_hauls(a: Logbook, b: Logbook, camp_liters: F64) {
  require differ_only_in_handover(a, b)
  require hauls(a, camp_liters) returns _ and hauls(b, camp_liters) returns _

  claim identical(hauls(a, camp_liters), hauls(b, camp_liters))

  prove are_hauls_of(hauls(a, camp_liters), a.plan, a.days, camp_liters)

  same_hauls_on(a.plan, a.days, b.days, camp_liters)
}

proof fn same_hauls_on(plan: Plan, a: [Day], b: [Day], camp_liters: F64) {
  require are_days_alike(a, b)
  require every day in a { haul_on(plan, day, camp_liters) returns _ }
  require every day in b { haul_on(plan, day, camp_liters) returns _ }

  claim identical(
    a.filter_map(day => haul_on(plan, day, camp_liters)),
    b.filter_map(day => haul_on(plan, day, camp_liters)),
  )

  if a.size > 0 {
    last = a.size - 1
    same_hauls_on(plan, a[..last], b[..last], camp_liters)
    same_haul(plan, a[last], b[last], camp_liters)
  }
}

proof fn same_haul(plan: Plan, a: Day, b: Day, camp_liters: F64) {
  require is_day_alike(a, b)
  require haul_on(plan, a, camp_liters) returns _ and haul_on(plan, b, camp_liters) returns _

  claim identical(haul_on(plan, a, camp_liters), haul_on(plan, b, camp_liters))
}

// No drive of the return changes the way out's burn or pace. The logs agree up to a day at the
// station, and after that may have any drives at all. Halts on the trail teach the camp's burn, so
// they agree too.
pub proof fn the_return_teaches_the_way_out_nothing(a: Logbook, b: Logbook, arrival: Size) {
  require a.plan == b.plan and arrival < a.days.size and arrival < b.days.size
  require every i in 0..=arrival { a.days[i].entry == b.days[i].entry }
  require a.days[arrival].evening.is_at_station()
  require halts_on_trail(a.days) == halts_on_trail(b.days)
  require learn(a) returns _ and learn(b) returns _

  claim identical(learn(a).way_out, learn(b).way_out)

  // So both logs take the same camp's burn off each drive.
  only_halts_teach_the_camp(a.days)
  only_halts_teach_the_camp(b.days)
  camp = mean_burn(a, :halt, a.plan.guesses.camp_liters)
  same_start(a, b, arrival + 1)
  way_out_ends_on_arrival(a, arrival, camp)
  way_out_ends_on_arrival(b, arrival, camp)
}

spec fn halts_on_trail(days: [Day]) -> [Entry] {
  days
    .filter(day => day.entry.activity == :halt and day.evening.km != day.evening.station_km)
    .map(day => day.entry)
}

proof fn only_halts_teach_the_camp(days: [Day]) {
  claim stops(days, :halt) == halts_on_trail(days).map(entry => entry.burned)

  if days.size > 0 { only_halts_teach_the_camp(days[..days.size - 1]) }
}

spec fn hauls_out(plan: Plan, days: [Day], camp_liters: F64) -> [Haul] {
  days.filter_map(day => haul_on(plan, day, camp_liters)).filter(haul => haul.trip == :way_out)
}

proof fn way_out_ends_on_arrival(log: Logbook, arrival: Size, camp_liters: F64) {
  require arrival < log.days.size and log.days[arrival].evening.is_at_station()
  require hauls(log, camp_liters) returns _

  claim if part_of(hauls(log, camp_liters), :way_out) returns found {
    identical(found, hauls_out(log.plan, log.days[..arrival + 1], camp_liters))
  }

  prove every i in arrival + 1..log.days.size { log.days[i].morning.trip == :return_trip } by {
    the_return_goes_on(log, arrival, i)
  }

  return_adds_no_haul_out(log.plan, log.days, arrival + 1, camp_liters)
}

proof fn return_adds_no_haul_out(plan: Plan, days: [Day], count: Size, camp_liters: F64) {
  require count <= days.size
  require every i in count..days.size { days[i].morning.trip == :return_trip }
  require every day in days { haul_on(plan, day, camp_liters) returns _ }

  claim identical(hauls_out(plan, days, camp_liters), hauls_out(plan, days[..count], camp_liters))

  if days.size > count {
    return_adds_no_haul_out(plan, days[..days.size - 1], count, camp_liters)
  }
}

// No drive has hauled the cargo for home yet, so nothing has been learned from it.
pub proof fn cargo_to_come_teaches_nothing(a: Logbook, b: Logbook) {
  require differ_only_in_cargo_to_come(a, b)
  require learn(a) returns _ and learn(b) returns _

  claim identical(learn(a), learn(b))

  camp = mean_burn(a, :halt, a.plan.guesses.camp_liters)
  prove identical(camp, mean_burn(b, :halt, b.plan.guesses.camp_liters))
  prove are_hauls_of(hauls(a, camp), a.plan, a.days, camp)
  prove are_hauls_of(hauls(b, camp), b.plan, b.days, camp)
  same_hauls_out(a.plan, b.plan, a.days, camp)
  prove identical(hauls(a, camp), hauls(b, camp))
  prove weighed_at_departure(a.plan) == weighed_at_departure(b.plan)
  prove identical(planned_rates(a.plan), planned_rates(b.plan))
  prove identical(learn(a).way_out, learn(b).way_out)
  prove identical(learn(a).return_trip, learn(b).return_trip)
}

proof fn same_hauls_out(a: Plan, b: Plan, days: [Day], camp_liters: F64) {
  require weighed_besides_fuel(a, :way_out) == weighed_besides_fuel(b, :way_out)
    and has_no_return_drive(days)
  require every day in days { haul_on(a, day, camp_liters) returns _ }
  require every day in days { haul_on(b, day, camp_liters) returns _ }

  claim identical(
    days.filter_map(day => haul_on(a, day, camp_liters)),
    days.filter_map(day => haul_on(b, day, camp_liters)),
  )

  if days.size > 0 {
    last = days.size - 1
    same_hauls_out(a, b, days[..last], camp_liters)
  }
}

// Logging a storm day or a halt at the station leaves all that's been learned as it was.
pub proof fn a_day_at_the_station_teaches_nothing(before: Logbook, after: Logbook, entry: Entry) {
  require before.convoy.km == before.convoy.station_km and entry.activity is :storm | :halt
  require after.plan == before.plan and after.entries() == before.entries() + [entry]
  require learn(before) returns _ and learn(after) returns _

  claim identical(learn(after), learn(before))

  last = before.days.size
  prove after.days.size == last + 1 and after.days[last].entry == entry
  prove every i, day in before.days { day.entry == after.days[i].entry }
  same_start(before, after, last)
  prove after.days == before.days + [after.days[last]]

  camp = mean_burn(before, :halt, before.plan.guesses.camp_liters)
  prove identical(hauls(after, camp), hauls(before, camp))
}
