import ./fixtures { back, halt, out, small_plan }
import ./learning { learn }

fn planned_trail(margin_percent: Int = 0) -> Trail {
  var plan = small_plan()
  plan.route[0].surface = :soft
  log = Logbook(plan)
  Trail { ground: ground(log), rates: learn(log), trip: :way_out, margin_percent }
}

test "the way out is cut into days, and at a change of surface" {
  course = planned_trail().outward(10)
  expect course.map(it => (it.to_km, it.share))
    == [(70, 45_000), (100, 22_500), (200, 50_000), (300, 50_000)]

  // A day's drive comes with a day of camp at 100 L, and a tenth of a storm day at 200 L.
  expect course.map(it => (it.minutes, it.upkeep))
    == [(1584, 120), (792, 60), (1584, 120), (1584, 120)]
  expect planned_trail().outward(300).is_empty()
}

test "the way home begins with the stay, has the margin in it, and stops at each waiting depot" {
  depots = [
    Depot { laid_on: 1, km: 170, left: 500, state: :waiting },
    Depot { laid_on: 2, km: 170, left: 70, state: :waiting },
    Depot { laid_on: 3, km: 250, left: 900, state: :dropped },
  ]

  expect planned_trail(margin_percent: 10)
      .homeward(300, 2, depots)
      .map(it => (it.to_km, it.share, it.upkeep, it.pickup))
    == [
      (300, 0, 220, 0), (200, 55_000, 132, 0), (170, 16_500, 40, 570), (100, 38_500, 92, 0),
      (40, 49_500, 132, 0), (0, 33_000, 88, 0),
    ]
}

test "the way home misses no depot" (places: List<u8>) {
  depots = places.map(km => Depot { laid_on: 1, km, left: 7, state: :waiting })
  on_the_way = planned_trail().homeward(255, 0, depots).sum(it => it.pickup)
  expect on_the_way == 7 * places.count(km => km < 255)
  expect fuel_waiting(depots, 255) + on_the_way == 7 * places.size
}

test "the latest word on the snow replaces the plan's" {
  log = Logbook.of(small_plan(), [out(80, 0, surface: :soft), back(30, 0, surface: :ice)])
  expect [49, 50, 79, 80].map(km => ground(log)[km]) == [:soft, :ice, :ice, :firm]
}

test "a convoy that has halted is expected to halt again" {
  log = Logbook.of(small_plan(), [halt(100)])
  day = Trail { ground: ground(log), rates: learn(log), trip: :way_out }.outward(0)[0]
  expect (day.minutes, day.upkeep) == (1728, 130)
}
