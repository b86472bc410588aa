part of course

pub proof fn handover_leaves_the_ground(a: Logbook, b: Logbook) {
  require differ_only_in_handover(a, b)
  require ground(a) returns _ and ground(b) returns _

  claim ground(a) == ground(b)

  prove every km in 0..a.convoy.station_km {
    last_logged(a.days, km) == last_logged(b.days, km)
  } by {
    same_snow(a.days, b.days, km)
  }

  route_size(a.plan.route)
}

proof fn same_snow(a: [Day], b: [Day], km: Int) {
  require are_days_alike(a, b)

  claim last_logged(a, km) == last_logged(b, km)

  if a.size > 0 { same_snow(a[..a.size - 1], b[..b.size - 1], km) }
}

proof fn route_size(route: [Leg]) { claim planned_ground(route).size == route.sum(leg => leg.km) }
