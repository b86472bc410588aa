// Divides the fuel that reaches the station between the station and the way home.
import ./homeward_start { HomewardStart }
import ./reserve { Amount, Point, Stretch, are_on_course, follow, is_enough, least_needed }

// `floor` is what has to be left at every point of the way home, and `reserve` is the least fuel
// aboard at its start that achieves that.
//
// `way_home` ends at a depot that's out of reach. `tightest` lies beyond that if the convoy would
// fall shorter still, even with the depot's fuel.
pub type Handover {
  pub readonly start: HomewardStart,
  pub readonly floor: Amount,
  pub readonly reserve: Amount?,
  pub readonly offer: Amount,
  pub readonly way_home: List<Point>,
  pub readonly tightest: Point,
}
  // The amount offered to the station never eats into the projected return reserve.
  claim @offer == 0 or (@reserve is some(needed) and @start.aboard - @offer >= needed)
  // Nobody is told to give fuel away and then shown running low on the way home.
  claim @offer == 0 or every point in @way_home { point.on_arrival >= @floor }
  // The way home runs low just when less than the reserve is kept.
  claim if @reserve is some(needed) {
    (@start.aboard - @offer >= needed) == @way_home.all(point => point.on_arrival >= @floor)
  }
  // The way home goes on past a depot only if there's the fuel to reach it.
  claim every i, point in @way_home {
    point.pickup == 0 or point.on_arrival >= 0 or i == @way_home.size - 1
  }
  claim @way_home.size >= 1 and @way_home[0].km == @start.km
  claim every point in @way_home { @tightest.on_arrival <= point.on_arrival }
  claim @way_home.has(@tightest) or @way_home[@way_home.size - 1].on_arrival < 0

pub fn Handover.new(
  start: HomewardStart,
  course: [Stretch],
  floor: Amount,
  can_deliver: Bool,
) -> Handover {
  require course.size >= 1 and course[0].to_km == start.km

  // A convoy that ran out on the way isn't in that camp.
  require start.in_depots == 0 or start.aboard >= 0

  // The way home starts from what's left once the offer has been taken.
  spec left = start.aboard + start.in_depots - result.offer
  claim are_on_course(result.way_home, course, start.besides_fuel, left)

  claim result.start == start and result.floor == floor
  claim match least_needed(course, start.besides_fuel, floor) {
    some(needed) => result.reserve == max(needed - start.in_depots, 0)
    none => result.reserve is none
  }

  // What's left is enough for the whole course, and all of that is shown.
  claim if result.offer > 0 {
    is_enough(course, 0, start.besides_fuel, floor, left) and result.way_home.size == course.size
  }

  // The way home is cut short only where the fuel has run out.
  claim result.way_home.size == course.size
    or result.way_home[result.way_home.size - 1].on_arrival < 0

  // The station is offered all that can be spared, since one more liter would be too much, or isn't
  // aboard.
  claim if can_deliver and result.reserve is not none {
    (start.in_depots > 0 and result.offer == start.aboard)
      or not is_enough(course, 0, start.besides_fuel, floor, left - 1)
  }

  claim can_deliver or result.offer == 0

  // The fuel gets as low as the tightest point says, and no lower anywhere on the whole course.
  claim every level: Int {
    is_enough(course, 0, start.besides_fuel, level, left) == (level <= result.tightest.on_arrival)
  }

  least = start.reserve(course, floor)
  offer = if can_deliver and least is some(needed) and start.aboard > needed {
    start.aboard - needed
  } else {
    0
  }

  points = follow(course, start.besides_fuel, start.fuel_after(offer))
  tightest = points.min_by(point => point.on_arrival) else panic("the way home has a start")
  Handover { start, floor, reserve: least, offer, way_home: until_stranded(points), tightest }
}

// Whether the tightest point lies beyond a depot that's out of reach, where `way_home` ends.
pub fn Handover.is_stranded_before_tightest(self) -> Bool { not @way_home.has(@tightest) }

// A depot that's out of reach is kept as the last point, to show how far short the convoy falls.
fn until_stranded(points: [Point]) -> List<Point> {
  missed = points.find_where(point => point.pickup > 0 and point.on_arrival < 0) else return points
  points[..missed + 1]
}
