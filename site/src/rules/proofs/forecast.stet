part of forecast

// Along the way home, only the depots that have been passed can add to the fuel.
proof fn no_fuel_appears(
  points: [Point],
  course: [Stretch],
  weight: Amount,
  start: Int,
  depots: [Depot],
) {
  require are_on_course(points, course, weight, start)
  require every i in 1..points.size { points[i].km < points[i - 1].km }
  require every point in points { point.pickup == waiting_at(depots, point.km) }

  claim every point in points { point.on_arrival <= start + waiting_beyond(depots, point.km) }

  if points.size > 1 {
    last = points.size - 1
    no_fuel_appears(points[..last], course, weight, start, depots)
    passing_adds(depots, points[last - 1].km, points[last].km)
  }
}

proof fn passing_adds(depots: [Depot], from: Km, to: Km) {
  require to < from

  claim waiting_beyond(depots, from) + waiting_at(depots, from) <= waiting_beyond(depots, to)
}
