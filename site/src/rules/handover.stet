// Divides the fuel that reaches the station between the station and the way home.
import ./reserve {
  Amount, Point, Stretch, are_on_course, follow, is_enough, least_aboard, least_needed,
}

// `available` is the fuel aboard where the way home begins, and `in_camp` is in depots there. The
// way home starts with both. `floor` is what has to be left at every point of it, and `reserve` is
// the least fuel aboard that achieves that.
//
// `way_home` ends at a depot that's out of reach. `tightest` lies beyond that if the convoy would
// fall shorter still, even with the depot's fuel.
pub type Handover {
  pub readonly available: Int,
  pub readonly in_camp: Amount,
  pub readonly floor: Amount,
  pub readonly reserve: Amount?,
  pub readonly offer: Amount,
  pub readonly way_home: List<Point>,
  pub readonly tightest: Point,
}
  // The amount offered to the station never eats into the projected return reserve.
  claim @offer == 0 or (@reserve is some(kept) and @available - @offer >= kept)
  // Nobody is told to give fuel away and then shown running low on the way home.
  claim @offer == 0 or every point in @way_home { point.on_arrival >= @floor }
  // The way home runs low just when less than the reserve is kept.
  claim if @reserve is some(kept) {
    (@available - @offer >= kept) == @way_home.all(point => point.on_arrival >= @floor)
  }
  // The way home goes on past a depot only if there's the fuel to reach it.
  claim every i, point in @way_home {
    point.pickup == 0 or point.on_arrival >= 0 or i == @way_home.size - 1
  }
  claim @way_home.size >= 1
  claim every point in @way_home { @tightest.on_arrival <= point.on_arrival }
  claim @way_home.has(@tightest) or @way_home[@way_home.size - 1].on_arrival < 0

pub fn Handover.new(
  course: [Stretch],
  dry_weight: Amount,
  floor: Amount,
  available: Int,
  in_camp: Amount,
  can_deliver: Bool,
) -> Handover {
  require course.size >= 1
  require in_camp == 0 or available >= 0  // A convoy that ran out on the way isn't in that camp.

  claim result.available == available and result.in_camp == in_camp and result.floor == floor
  claim match least_needed(course, dry_weight, floor) {
    some(needed) => result.reserve == max(needed - in_camp, 0)
    none => result.reserve is none
  }

  // The way home starts from what's left once the offer has been taken.
  claim are_on_course(result.way_home, course, dry_weight, available + in_camp - result.offer)

  // What's kept is enough for the whole course, and all of that is shown.
  claim if result.offer > 0 {
    is_enough(course, 0, dry_weight, floor, available + in_camp - result.offer)
      and result.way_home.size == course.size
  }

  // The way home is cut short only where the fuel has run out.
  claim result.way_home.size == course.size
    or result.way_home[result.way_home.size - 1].on_arrival < 0

  // The station is offered all that can be spared, since one more liter would be too much, or isn't
  // aboard.
  claim if can_deliver and result.reserve is not none {
    (in_camp > 0 and result.offer == available)
      or not is_enough(course, 0, dry_weight, floor, available + in_camp - result.offer - 1)
  }

  claim can_deliver or result.offer == 0

  // The fuel gets as low as the tightest point says, and no lower anywhere on the whole course.
  claim every level: Int {
    is_enough(course, 0, dry_weight, level, available + in_camp - result.offer)
      == (level <= result.tightest.on_arrival)
  }

  needed = least_aboard(course, dry_weight, floor, in_camp)
  offer = if can_deliver and needed is some(kept) and available > kept {
    available - kept
  } else {
    0
  }

  points = follow(course, dry_weight, available + in_camp - offer)
  tightest = points.min_by(point => point.on_arrival) else panic("the way home has a start")
  Handover {
    available,
    in_camp,
    floor,
    reserve: needed,
    offer,
    way_home: until_stranded(points),
    tightest,
  }
}

// A depot that's out of reach is kept as the last point, to show how far short the convoy falls.
fn until_stranded(points: [Point]) -> List<Point> {
  missed = points.find_where(point => point.pickup > 0 and point.on_arrival < 0) else return points
  points[..missed + 1]
}
