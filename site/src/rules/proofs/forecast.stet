part of forecast

// Along the way home, only the depots that have been passed can add to the fuel.
proof fn no_fuel_appears(
  points: [Point],
  course: [Stretch],
  weight: Amount,
  start: Int,
  depots: [Depot],
) {
  require every depot in depots { depot.recovered <= depot.left }
  require are_on_course(points, course, weight, start)
  require every i in 1..points.size { points[i].km < points[i - 1].km }
  require every point in points { point.pickup == waiting_at(depots, point.km) }

  claim every point in points { point.on_arrival <= start + waiting_beyond(depots, point.km) }

  if points.size > 1 {
    last = points.size - 1
    no_fuel_appears(points[..last], course, weight, start, depots)
    passing_adds(depots, points[last - 1].km, points[last].km)
  }
}

proof fn passing_adds(depots: [Depot], from: Km, to: Km) {
  require to < from
  require every depot in depots { depot.recovered <= depot.left }

  claim waiting_beyond(depots, from) + waiting_at(depots, from) <= waiting_beyond(depots, to)
}

// `after` is the log `before` with `liters` handed over on its last day.
pub proof fn handover_against_offer(after: Logbook, before: Logbook, liters: Int) {
  require differ_only_in_handover(after, before) and after.convoy.is_at_station()
  require liters > 0 and after.convoy.aboard == before.convoy.aboard - liters
  require Forecast.of(after) returns _ and Forecast.of(before) returns _

  spec is_spare = liters <= Forecast.of(before).handover.offer
  claim is_spare
    == (Forecast.of(after).handover.reserve is some(needed) and after.convoy.aboard >= needed)

  handover_leaves_the_reserve(after, before)
  prove before.convoy.heading == :outbound and after.convoy.heading == :outbound
  prove Forecast.of(before).handover.available == before.convoy.aboard
  prove Forecast.of(after).handover.available == after.convoy.aboard
}

proof fn handover_leaves_the_reserve(a: Logbook, b: Logbook) {
  require differ_only_in_handover(a, b)
  require Forecast.of(a) returns _ and Forecast.of(b) returns _

  claim Forecast.of(a).handover.reserve == Forecast.of(b).handover.reserve

  handover_teaches_nothing(a, b)
  handover_leaves_the_ground(a, b)
  same_stay(a.days, b.days)
  prove course_home(a) == course_home(b)
  prove Forecast.of(a).handover.floor == Forecast.of(b).handover.floor
}

proof fn same_stay(a: [Day], b: [Day]) {
  require are_days_alike(a, b)

  claim halts_at_station(a) == halts_at_station(b)

  if a.size > 0 { same_stay(a[..a.size - 1], b[..b.size - 1]) }
}
