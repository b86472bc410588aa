part of forecast

// Lets a proof speak of the reserve, which it can only do of a call that's known to return.
spec fn has_been_priced(log: Logbook, floor: Amount) -> Bool {
  opaque

  least_needed(course_home(log), besides_fuel_home(log), floor) returns _
}

// Along the way home, only the depots that have been passed can add to the fuel. `in_camp` is
// the part of `start` that's in the first camp's depots.
proof fn no_fuel_appears(
  points: [Point],
  course: [Stretch],
  besides_fuel: Amount,
  start: Int,
  in_camp: Int,
  depots: [Depot],
) {
  require every depot in depots { depot.recovered <= depot.left }
  require are_on_course(points, course, besides_fuel, start)
  require every i in 1..points.size { points[i].km < points[i - 1].km }
  require every i, point in points {
    point.pickup == if i == 0 { 0 } else { waiting_at(depots, point.km) }
  }

  require points.is_empty() or 0 <= in_camp <= waiting_at(depots, points[0].km)

  claim every i, point in points {
    point.on_arrival
      <= if i == 0 { start } else { start - in_camp + waiting_beyond(depots, point.km) }
  }

  if points.size > 1 {
    last = points.size - 1
    no_fuel_appears(points[..last], course, besides_fuel, start, in_camp, depots)
    passing_adds(depots, points[last - 1].km, points[last].km)
  }
}

proof fn passing_adds(depots: [Depot], from: Km, to: Km) {
  require to < from
  require every depot in depots { depot.recovered <= depot.left }

  claim waiting_beyond(depots, from) + waiting_at(depots, from) <= waiting_beyond(depots, to)
}

// `after` is the log `before` with `liters` handed over on its last day.
pub proof fn handover_against_offer(after: Logbook, before: Logbook, liters: Int) {
  require differ_only_in_handover(after, before) and after.convoy.is_at_station()
  require liters > 0 and after.convoy.aboard == before.convoy.aboard - liters
  require Forecast.of(after) returns _ and Forecast.of(before) returns _

  spec is_spare = liters <= Forecast.of(before).handover.offer
  claim is_spare
    == (Forecast.of(after).handover.reserve is some(needed) and after.convoy.aboard >= needed)

  handover_leaves_the_reserve(after, before)
  prove before.convoy.heading == :outbound and after.convoy.heading == :outbound
  prove Forecast.of(before).handover.start.aboard == before.convoy.aboard
  prove Forecast.of(after).handover.start.aboard == after.convoy.aboard
}

proof fn handover_leaves_the_reserve(a: Logbook, b: Logbook) {
  require differ_only_in_handover(a, b)
  require Forecast.of(a) returns _ and Forecast.of(b) returns _

  claim Forecast.of(a).handover.reserve == Forecast.of(b).handover.reserve

  handover_teaches_nothing(a, b)
  same_ground(a, b)
  same_stay(a.days, b.days)
  prove course_home(a) == course_home(b)
  prove Forecast.of(a).handover.floor == Forecast.of(b).handover.floor
}

proof fn same_stay(a: [Day], b: [Day]) {
  require are_days_alike(a, b)

  claim halts_at_station(a) == halts_at_station(b)

  if a.size > 0 { same_stay(a[..a.size - 1], b[..b.size - 1]) }
}

// Until the return has a drive, more cargo to bring home never raises the offer.
pub proof fn more_cargo_for_home_never_raises_the_offer(light: Logbook, heavy: Logbook) {
  require light.plan == Plan { ..heavy.plan, home_cargo_tonnes: light.plan.home_cargo_tonnes }
  require light.plan.home_cargo_tonnes <= heavy.plan.home_cargo_tonnes
  require light.entries() == heavy.entries() and has_no_return_drive(light.days)
  require Forecast.of(light) returns _ and Forecast.of(heavy) returns _

  claim Forecast.of(heavy).handover.offer <= Forecast.of(light).handover.offer

  prove light.days.size == heavy.days.size
  prove every i, day in light.days { day.entry == heavy.days[i].entry }

  same_start(light, heavy, light.days.size)
  prove light.days == heavy.days
  prove differ_only_in_cargo_to_come(light, heavy)
  if light.convoy.heading == :outbound {
    cargo_to_come_leaves_the_courses(light, heavy)
    cargo_to_come_leaves_the_way_out(light, heavy)
    floor = Forecast.of(light).handover.floor
    prove has_been_priced(light, floor) and has_been_priced(heavy, floor)
    lighter_needs_no_more(
      course_home(light),
      besides_fuel_home(light),
      besides_fuel_home(heavy),
      floor,
    )
  }
}

proof fn cargo_to_come_leaves_the_courses(a: Logbook, b: Logbook) {
  require differ_only_in_cargo_to_come(a, b)
  require Forecast.of(a) returns _ and Forecast.of(b) returns _

  claim course_out(a) == course_out(b) and course_home(a) == course_home(b)
  claim Forecast.of(a).handover.floor == Forecast.of(b).handover.floor

  cargo_to_come_teaches_nothing(a, b)
  same_ground(a, b)
}

proof fn cargo_to_come_leaves_the_way_out(a: Logbook, b: Logbook) {
  require differ_only_in_cargo_to_come(a, b)
  require Forecast.of(a) returns _ and Forecast.of(b) returns _
  require course_out(a) == course_out(b)

  claim Forecast.of(a).handover.start.aboard == Forecast.of(b).handover.start.aboard

  if a.convoy.heading == :outbound and a.convoy.km < a.convoy.station_km {
    still_at_the_station(a, a.days.size)
    prove a.convoy.trip == :way_out
    prove besides_fuel_out(a) == besides_fuel_out(b)
    (points, others) = (Forecast.of(a).way_out, Forecast.of(b).way_out)
    same_fuel_at(
      points,
      others,
      course_out(a),
      besides_fuel_out(a),
      a.convoy.aboard,
      points.size - 1,
    )
  }
}

// However little is burned in the station's shelter, as much is kept for storms on the trail.
pub proof fn a_day_at_the_station_leaves_the_storm_fuel(
  before: Logbook,
  after: Logbook,
  entry: Entry,
) {
  require before.convoy.km == before.convoy.station_km and entry.activity is :storm | :halt
  require after.plan == before.plan and after.entries() == before.entries() + [entry]
  require Forecast.of(before) returns _ and Forecast.of(after) returns _

  claim Forecast.of(after).handover.floor == Forecast.of(before).handover.floor

  a_day_at_the_station_teaches_nothing(before, after, entry)
}
