// Cuts the trip that's still to come into stretches, and prices each from what's been learned.
import ./convoy { Depot, Trip }
import ./entry { Surface }
import ./learning { Rates }
import ./logbook { Day, Logbook, are_days_alike }
import ./plan { Leg }
import ./reserve { Amount, Stretch, million }
import ./units { Km, max_liters }

part proofs/course

pub const minutes_per_day = 1440

// `ground` has the surface of each kilometer. Drives go by the rates of `trip`, and every burn is
// raised by `margin_percent`.
pub data Trail { ground: List<Surface>, rates: Rates, trip: Trip, margin_percent: Int = 0 }

spec fn last_logged(days: [Day], km: Int) -> Surface? {
  day = try days.last()
  (from, to) = (day.morning.km, day.evening.km)
  if day.entry.activity is :drive(drive) and (from <= km < to or to <= km < from) {
    return drive.surface
  }

  last_logged(days[..days.size - 1], km)
}

spec fn planned_ground(route: [Leg]) -> [Surface] {
  route.flat_map(leg => List.filled(leg.km, leg.surface))
}

// The surface is as it was last logged where the convoy has driven, and as planned elsewhere.
pub fn ground(log: Logbook) -> List<Surface> {
  claim result.size == log.convoy.station_km
  claim every km, surface in result {
    surface == (last_logged(log.days, km) else planned_ground(log.plan.route)[km])
  }

  var surfaces = log.plan.route.flat_map(leg => List.filled(leg.km, leg.surface))
  proof route_size(log.plan.route)
  for day in log.days {
    :drive(drive) = day.entry.activity else continue
    (from, to) = (day.morning.km, day.evening.km)
    for km in min(from, to)..max(from, to) { surfaces[km] = drive.surface }
  }

  surfaces
}

// Whether the stretch is on one surface, and costs what its whole length does on that surface.
spec fn Trail.is_fully_priced(self, from: Km, stretch: Stretch) -> Bool {
  (low, high) = (min(from, stretch.to_km), max(from, stretch.to_km))

  low < high <= @ground.size
    and every km in low..high { @ground[km] == @ground[low] }
    and @drive(@ground[low], high - low, stretch.to_km) returns _
    and stretch
      == Stretch { ..@drive(@ground[low], high - low, stretch.to_km), pickup: stretch.pickup }
}

pub fn Trail.outward(self, from: Km) -> List<Stretch> {
  claim every stretch in result { stretch.pickup == 0 }

  // The course goes all the way to the station, and pays for every kilometer once.
  claim result.is_empty() == (from >= @ground.size)
  claim result.is_empty() or result[result.size - 1].to_km == @ground.size
  claim every i, stretch in result {
    start = if i == 0 { from } else { result[i - 1].to_km }
    start < stretch.to_km and @is_fully_priced(start, stretch)
  }

  var course = List<Stretch>(), km = from
  while km < @ground.size {
    invariant km == (course.last()?.to_km else from)

    surface = @ground[km]
    limit = min(km + @day_km(surface), @ground.size)
    var end = km + 1
    while end < limit and @ground[end] == surface { end += 1 }
    course.push(@drive(surface, end - km, end))
    km = end
  }

  course
}

// The first stretch is the stay in camp before leaving, which may take no time. That camp's depots
// are within reach from the start, so they're no part of the course.
pub fn Trail.homeward(self, from: Km, stay_days: Amount, depots: [Depot]) -> List<Stretch> {
  require every depot in depots { depot.recovered <= depot.left }

  // The course goes all the way home, and passes no place twice.
  claim result.size >= 1 and result[0].to_km == from and result[result.size - 1].to_km == 0
  claim every i in 1..result.size { result[i].to_km < result[i - 1].to_km }

  // Fuel is picked up only at the very kilometer where it's waiting, and only what's still there.
  claim every i in 1..result.size {
    result[i].pickup == depots.sum(depot => if depot.is_waiting() and depot.km == result[i].to_km {
      depot.left - depot.recovered
    } else {
      0
    })
  }

  // No waiting depot is passed without a stop.
  claim every depot in depots {
    if depot.is_waiting() and depot.left > depot.recovered {
      every i in 1..result.size { not (result[i].to_km < depot.km < result[i - 1].to_km) }
    }
  }

  // The stay and every kilometer are paid for.
  claim result[0] == @stay(from, stay_days) and result[0].pickup == 0
  claim every i in 1..result.size { @is_fully_priced(result[i - 1].to_km, result[i]) }

  var course: List<Stretch> = [@stay(from, stay_days)]
  var km = from
  while km > 0 {
    invariant course.size >= 1 and course[course.size - 1].to_km == km
    invariant every i in 1..course.size { @is_fully_priced(course[i - 1].to_km, course[i]) }

    end = @next_stop_homeward(km, depots)
    course.push(Stretch {
      ..@drive(@ground[end], km - end, end),
      pickup: fuel_waiting(depots, end),
    })

    km = end
  }

  course
}

// A stretch ends after a day's drive, at a change of surface or at a depot.
fn Trail.next_stop_homeward(self, from: Km, depots: [Depot]) -> Km {
  surface = @ground[from - 1]
  limit = max(from - @day_km(surface), 0)
  var end = from - 1
  while end > limit and @ground[end - 1] == surface and fuel_waiting(depots, end) == 0 { end -= 1 }
  end
}

pub fn fuel_waiting(depots: [Depot], km: Km) -> Amount {
  depots.sum(depot => if depot.is_waiting() and depot.km == km { depot.remaining() } else { 0 })
}

fn Trail.day_km(self, surface: Surface) -> Int {
  max(rounded(@rates.on(@trip, surface).km_per_day), 1)
}

// Each drive bears its share of the storms and halts that are expected.
fn Trail.drive(self, surface: Surface, km: Int, to_km: Km) -> Stretch {
  rate = @rates.on(@trip, surface)
  drives = F64(km) / rate.km_per_day
  camp_days = drives * (1.0 + @rates.halts_per_drive)
  storm_days = drives * @rates.storms_per_drive

  Stretch {
    to_km,
    minutes: rounded((camp_days + storm_days) * F64(minutes_per_day)),
    // A stretch that would burn all that's weighed can't be driven with any load.
    share: min(@with_margin(rate.burn * F64(km * million)), million - 1),
    upkeep: @with_margin(
      camp_days * @rates.camp_liters + storm_days * @rates.storm_liters + rate.fixed * F64(km)
    ),
  }
}

fn Trail.stay(self, km: Km, days: Amount) -> Stretch {
  upkeep = @with_margin(F64(days) * @rates.camp_liters)
  Stretch { to_km: km, minutes: days * minutes_per_day, share: 0, upkeep }
}

// Whether a burn is the margin more than the expected one, give or take the rounding of each.
spec fn has_margin(burn: Int, expected: Int, percent: Int) -> Bool {
  (burn * 100 - expected * (100 + percent)).abs() <= 200
}

// The margin is on all that's burned: by hauling, by the camp on the trail, and by the stay.
pub proof fn the_margin_is_on_every_burn(
  trail: Trail,
  surface: Surface,
  km: Km,
  to_km: Km,
  days: Amount,
) {
  require 0 <= trail.margin_percent <= 100

  spec percent = trail.margin_percent
  spec bare = Trail { ..trail, margin_percent: 0 }

  claim if trail.drive(surface, km, to_km) returns priced
      and bare.drive(surface, km, to_km) returns expected {
    (priced.share == million - 1 or has_margin(priced.share, expected.share, percent))
      and (expected.upkeep > max_liters or has_margin(priced.upkeep, expected.upkeep, percent))
  }

  claim if trail.stay(to_km, days) returns priced and bare.stay(to_km, days) returns expected {
    expected.upkeep > max_liters or has_margin(priced.upkeep, expected.upkeep, percent)
  }

  prove every burn: F64 {
    if trail.with_margin(burn) returns priced and bare.with_margin(burn) returns expected {
      if expected > max_liters { priced >= million } else { has_margin(priced, expected, percent) }
    }
  } by {
    margin_on_one_burn(trail, bare, burn)
  }
}

fn Trail.with_margin(self, burn: F64) -> Amount {
  claim if 0.0 <= burn <= 1e9 and 0 <= @margin_percent <= 100 {
    (F64(result) - burn - burn * F64(@margin_percent) / 100.0).abs() <= 0.501
  }

  rounded(burn * F64(100 + @margin_percent) / 100.0)
}

pub fn rounded(amount: F64) -> Amount { amount.round().to_int() else panic("every rate is finite") }
