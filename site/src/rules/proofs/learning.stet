part of learning

// Fuel is handed over in the evening, so no drive that was learned from is any lighter for it.
pub proof fn handover_teaches_nothing(a: Logbook, b: Logbook) {
  require differ_only_in_handover(a, b)
  require learn(a) returns _ and learn(b) returns _

  claim identical(learn(a), learn(b))

  same_burns(a.entries(), b.entries(), :halt)
  same_burns(a.entries(), b.entries(), :storm)
  same_delays(a.days, b.days, :halt)
  same_delays(a.days, b.days, :storm)
  camp = mean_burn(a, :halt, a.plan.guesses.camp_liters)
  prove identical(camp, mean_burn(b, :halt, b.plan.guesses.camp_liters))
  same_hauls(a, b, camp)
  prove identical(learn(a).way_out, learn(b).way_out)
  prove identical(learn(a).return_trip, learn(b).return_trip)
}

proof fn same_burns(a: [Entry], b: [Entry], activity: Activity) {
  require a.size == b.size
  require every i, entry in a {
    entry.activity == b[i].activity and entry.burned == b[i].burned
  }

  claim a.filter(entry => entry.activity == activity).size
    == b.filter(entry => entry.activity == activity).size
  claim a.filter(entry => entry.activity == activity).sum(entry => entry.burned)
    == b.filter(entry => entry.activity == activity).sum(entry => entry.burned)

  if a.size > 0 { same_burns(a[..a.size - 1], b[..b.size - 1], activity) }
}

proof fn same_delays(a: [Day], b: [Day], activity: Activity) {
  require are_days_alike(a, b)

  claim a.count(day => day.entry.activity == activity and not day.evening.is_at_station())
    == b.count(day => day.entry.activity == activity and not day.evening.is_at_station())

  if a.size > 0 { same_delays(a[..a.size - 1], b[..b.size - 1], activity) }
}

spec fn are_hauls_of(found: [Haul], plan: Plan, days: [Day], camp_liters: F64) -> Bool {
  opaque

  (every day in days { haul_on(plan, day, camp_liters) returns _ })
    and identical(found, days.filter_map(day => haul_on(plan, day, camp_liters)))
}

proof fn same_hauls(a: Logbook, b: Logbook, camp_liters: F64) {
  require differ_only_in_handover(a, b)
  require hauls(a, camp_liters) returns _ and hauls(b, camp_liters) returns _

  claim identical(hauls(a, camp_liters), hauls(b, camp_liters))

  prove are_hauls_of(hauls(a, camp_liters), a.plan, a.days, camp_liters)

  same_hauls_on(a.plan, a.days, b.days, camp_liters)
}

proof fn same_hauls_on(plan: Plan, a: [Day], b: [Day], camp_liters: F64) {
  require are_days_alike(a, b)
  require every day in a { haul_on(plan, day, camp_liters) returns _ }
  require every day in b { haul_on(plan, day, camp_liters) returns _ }

  claim identical(
    a.filter_map(day => haul_on(plan, day, camp_liters)),
    b.filter_map(day => haul_on(plan, day, camp_liters)),
  )

  if a.size > 0 {
    last = a.size - 1
    same_hauls_on(plan, a[..last], b[..last], camp_liters)
    same_haul(plan, a[last], b[last], camp_liters)
  }
}

proof fn same_haul(plan: Plan, a: Day, b: Day, camp_liters: F64) {
  require is_day_alike(a, b)
  require haul_on(plan, a, camp_liters) returns _ and haul_on(plan, b, camp_liters) returns _

  claim identical(haul_on(plan, a, camp_liters), haul_on(plan, b, camp_liters))
}
