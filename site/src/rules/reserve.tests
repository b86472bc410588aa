fn tenth(to_km: Km, pickup: Amount = 0) -> Stretch {
  Stretch { to_km, minutes: 1440, share: 100_000, upkeep: 10, pickup }
}

fn levels(course: [Stretch], start: Int) -> List<Int> {
  follow(course, 1000, start).map(point => point.on_arrival)
}

test "each stretch burns less as the load lightens" {
  expect levels([tenth(200), tenth(100), tenth(0)], 1000) == [790, 601, 430]
}

test "the reserve pays for hauling itself" {
  course = [tenth(100), tenth(0)]
  expect least_needed(course, 1000, 50) == 320
  expect levels(course, 320) == [178, 50] and levels(course, 319) == [177, 49]
}

test "however large a depot is, the convoy has to get there on what's aboard" {
  course = [tenth(100, pickup: 90_000), tenth(0)]
  expect least_needed(course, 1000, 50) == 178
  expect levels(course, 100)[0] == -20
}

test "a course that no load could cover has no reserve" {
  hopeless = Stretch { ..tenth(0), share: 999_999 }
  expect least_needed([hopeless, hopeless], 1000, 0) is none
}
