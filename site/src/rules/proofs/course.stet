part of course

pub proof fn same_ground(a: Logbook, b: Logbook) {
  require a.plan.route == b.plan.route and are_days_alike(a.days, b.days)
  require ground(a) returns _ and ground(b) returns _

  claim ground(a) == ground(b)

  prove every km in 0..a.convoy.station_km {
    last_logged(a.days, km) == last_logged(b.days, km)
  } by {
    same_snow(a.days, b.days, km)
  }

  route_size(a.plan.route)
}

proof fn same_snow(a: [Day], b: [Day], km: Int) {
  require are_days_alike(a, b)

  claim last_logged(a, km) == last_logged(b, km)

  if a.size > 0 { same_snow(a[..a.size - 1], b[..b.size - 1], km) }
}

proof fn route_size(route: [Leg]) { claim planned_ground(route).size == route.sum(leg => leg.km) }

proof fn margin_on_one_burn(trail: Trail, bare: Trail, burn: F64) {
  require 0 <= trail.margin_percent <= 100 and bare.margin_percent == 0

  claim if trail.with_margin(burn) returns priced and bare.with_margin(burn) returns expected {
    if expected > max_liters {
      priced >= million
    } else {
      has_margin(priced, expected, trail.margin_percent)
    }
  }

  if trail.with_margin(burn) returns priced
      and bare.with_margin(burn) returns expected
      and expected <= max_liters {
    percent = trail.margin_percent
    if burn < 0.0 {
      prove priced == 0 and expected == 0
    } else {
      prove 0.0 <= burn <= 2e7
      prove (F64(expected) - burn).abs() <= 0.502
      prove (F64(expected) * F64(percent) - burn * F64(percent)).abs() <= 51.0
      prove priced <= 50_000_000
      prove (F64(priced) * 100.0 - F64(expected) * 100.0 - F64(expected) * F64(percent)).abs()
        <= 160.0
      prove has_margin(priced, expected, percent)
    }
  }
}
