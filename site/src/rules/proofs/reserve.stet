part of reserve

pub proof fn lighter_needs_no_more(course: [Stretch], light: Amount, heavy: Amount, floor: Amount) {
  require light <= heavy
  require least_needed(course, light, floor) returns _
    and least_needed(course, heavy, floor) returns _

  claim if least_needed(course, heavy, floor) is some(more) {
    least_needed(course, light, floor) is some(less) and less <= more
  }

  if least_needed(course, heavy, floor) is some(more) {
    prove every i in 0..course.size { is_enough(course, i, light, floor, max_liters) } by {
      enough_if_lighter(
        course,
        i,
        light,
        heavy,
        floor,
        Fuel { liters: max_liters },
        Fuel { liters: max_liters },
      )
    }

    enough_if_lighter(course, 0, light, heavy, floor, Fuel { liters: more }, Fuel { liters: more })
  }
}

// What's enough for a heavy convoy is enough for a lighter one that has at least as much.
proof fn enough_if_lighter(
  course: [Stretch],
  from: Size,
  light: Amount,
  heavy: Amount,
  floor: Amount,
  more: Fuel,
  less: Fuel,
) {
  require light <= heavy and less.liters <= more.liters
  require is_enough(course, from, heavy, floor, less.liters)

  claim is_enough(course, from, light, floor, more.liters)

  if from < course.size {
    stretch = course[from]
    enough_if_lighter(
      course,
      from + 1,
      light,
      heavy,
      floor,
      Fuel { liters: left_after(stretch, light, more.liters) + stretch.pickup },
      Fuel { liters: left_after(stretch, heavy, less.liters) + stretch.pickup },
    )
  }
}

// The course, the weight and the fuel at the start settle the fuel at every point.
pub proof fn same_fuel_at(
  a: [Point],
  b: [Point],
  course: [Stretch],
  besides_fuel: Amount,
  start: Int,
  i: Size,
) {
  require are_on_course(a, course, besides_fuel, start)
    and are_on_course(b, course, besides_fuel, start)
  require i < a.size and i < b.size

  claim a[i].on_arrival == b[i].on_arrival

  if i > 0 { same_fuel_at(a, b, course, besides_fuel, start, i - 1) }
}
