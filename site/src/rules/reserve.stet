// Follows the fuel forward along a course, and works backward to the least that's needed for it.
// Carrying fuel burns fuel, so that isn't just a sum. `besides_fuel` is all else that's weighed,
// which is the cargo and perhaps the fleet (learning.stet).
import ./units { Km, max_liters }

part proofs/reserve

pub const million = 1_000_000

pub type Millionths = Int where 0 <= it < million
pub type Amount = Int where it >= 0

// Up to a day of the trip that's still to come. It burns `share` of what's weighed, and
// `upkeep` liters whatever that is. At the end there's `pickup` waiting in depots.
pub data Stretch {
  to_km: Km,
  minutes: Amount,
  share: Millionths,
  upkeep: Amount,
  pickup: Amount = 0,
}

// The end of a stretch. `on_arrival` is the fuel aboard before anything is picked up there, and is
// negative if it ran out.
pub data Point { km: Km, minutes: Amount, on_arrival: Int, pickup: Amount }

// The fuel that's left at the end of a stretch, with the burn rounded up.
pub spec fn left_after(stretch: Stretch, besides_fuel: Int, aboard: Int) -> Int {
  aboard
    - stretch.upkeep
    - ((besides_fuel + max(aboard, 0)) * stretch.share + million - 1) / million
}

// Whether the fuel stays at or above `floor` from stretch number `from` to the end. A depot's fuel
// is added only after the stretch that leads to it has been paid for.
pub spec fn is_enough(
  course: [Stretch],
  from: Int,
  besides_fuel: Int,
  floor: Int,
  aboard: Int,
) -> Bool {
  if from < 0 or from >= course.size { return aboard >= floor }
  left = left_after(course[from], besides_fuel, aboard)
  left >= floor and is_enough(course, from + 1, besides_fuel, floor, left + course[from].pickup)
}

// Whether the points show the fuel along the course, or along its first part. The fuel on arrival
// has the depots before that point in it, and no others.
pub spec fn are_on_course(
  points: [Point],
  course: [Stretch],
  besides_fuel: Int,
  start: Int,
) -> Bool {
  points.size <= course.size and every i, point in points {
    before = if i == 0 { start } else { points[i - 1].on_arrival + points[i - 1].pickup }

    point.km == course[i].to_km
      and point.pickup == course[i].pickup
      and point.on_arrival == left_after(course[i], besides_fuel, before)
  }
}

pub fn follow(course: [Stretch], besides_fuel: Amount, start: Int) -> List<Point> {
  claim result.size == course.size
  claim are_on_course(result, course, besides_fuel, start)

  claim every floor: Int {
    if is_enough(course, 0, besides_fuel, floor, start) {
      every point in result { point.on_arrival >= floor }
    }
  }

  claim every floor: Int {
    if not is_enough(course, 0, besides_fuel, floor, start) and not course.is_empty() {
      any point in result { point.on_arrival < floor }
    }
  }

  // Without depots, the fuel never rises.
  claim if course.all(stretch => stretch.pickup == 0) {
    every point in result {
      result[result.size - 1].on_arrival <= point.on_arrival <= start
    }
  }

  var points = List<Point>(), aboard = start, minutes = 0
  for i, stretch in course {
    invariant every floor: Int {
      if is_enough(course, 0, besides_fuel, floor, start) {
        is_enough(course, i, besides_fuel, floor, aboard)
          and every point in points { point.on_arrival >= floor }
      }
    }

    invariant every floor: Int {
      if is_enough(course, i, besides_fuel, floor, aboard)
          and points.all(point => point.on_arrival >= floor) {
        is_enough(course, 0, besides_fuel, floor, start)
      }
    }

    weighed = besides_fuel + max(aboard, 0)
    aboard -= stretch.upkeep + (weighed * stretch.share).ceil_div(million)
    minutes += stretch.minutes
    points.push(Point { km: stretch.to_km, minutes, on_arrival: aboard, pickup: stretch.pickup })
    aboard += stretch.pickup
  }

  points
}

// Any amount of fuel, without an Int's limit, which adding a depot could otherwise pass.
spec data Fuel { liters: Int }

// The least fuel to start the course with. It's none if that's more than any convoy could load.
pub fn least_needed(course: [Stretch], besides_fuel: Amount, floor: Amount) -> Amount? {
  claim if result is some(least) {
    every aboard: Int {
      is_enough(course, 0, besides_fuel, floor, aboard) == (aboard >= least)
    }
  }

  claim if result is none {
    every aboard in 0..=max_liters - course.sum(stretch => stretch.pickup) {
      not is_enough(course, 0, besides_fuel, floor, aboard)
    }
  }

  // It gives up just when some stretch would have to start with more than that.
  claim (result is none)
    == any i in 0..course.size { not is_enough(course, i, besides_fuel, floor, max_liters) }

  var needed = floor
  for i, stretch in reverse course {
    invariant every fuel: Fuel {
      is_enough(course, i, besides_fuel, floor, fuel.liters) == (fuel.liters >= needed)
    }

    at_end = max(needed - stretch.pickup, floor)
    needed = needed_before(stretch, besides_fuel, at_end)
    if needed > max_liters {
      prove every aboard in 0..=max_liters - course.sum(it => it.pickup) {
        not is_enough(course, 0, besides_fuel, floor, aboard)
      } by {
        never_enough(course, 0, i, besides_fuel, floor, aboard)
      }

      return none
    }
  }

  needed
}

// If no load would do for the course from stretch `stuck` on, none would from an earlier one.
proof fn never_enough(
  course: [Stretch],
  from: Int,
  stuck: Int,
  besides_fuel: Amount,
  floor: Amount,
  aboard: Int,
) {
  require 0 <= from <= stuck < course.size
  require aboard + course[from..].sum(stretch => stretch.pickup) <= max_liters
  require every fuel: Fuel {
    fuel.liters > max_liters or not is_enough(course, stuck, besides_fuel, floor, fuel.liters)
  }

  claim not is_enough(course, from, besides_fuel, floor, aboard)

  if from < stuck {
    next = left_after(course[from], besides_fuel, aboard) + course[from].pickup
    never_enough(course, from + 1, stuck, besides_fuel, floor, next)
  }
}

fn needed_before(stretch: Stretch, besides_fuel: Amount, at_end: Amount) -> Amount {
  claim every fuel: Fuel {
    (left_after(stretch, besides_fuel, fuel.liters) >= at_end) == (fuel.liters >= result)
  }

  unburned = million - stretch.share
  ((at_end + stretch.upkeep) * million + besides_fuel * stretch.share).ceil_div(unburned)
}
