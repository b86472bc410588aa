import ./entry { Entry }
import ./fixtures {
  back, cargo_plan, halt, out, small_plan, storm, three_days_out, three_days_out_leaving,
  two_days_out, with_empty_figure,
}
import ./plan { Plan }

fn forecast(entries: [Entry], plan: Plan = small_plan()) -> Forecast {
  Forecast.of(Logbook.of(plan, entries))
}

fn levels(points: [Point]) -> List<Int> { points.map(point => point.on_arrival) }

test "before the first entry, the forecast is the plan's" {
  ahead = forecast([])

  // Each day burns 5% of the weight and 120 L, and both are 10% more on the way home.
  expect levels(ahead.way_out) == [44_880, 40_016, 35_395]
  expect levels(ahead.handover.way_home) == [10_405, 6950, 3685, 600]
  expect (ahead.handover.reserve, ahead.handover.offer) == (10_625, 24_770)
  expect (ahead.arrival(), ahead.home_day(), ahead.outlook()) == (:due(4), 10, :sound)
}

test "an empty figure prices the light sleds, and the margin is on all of it" {
  (empty, arrival, reserve, offer) = each(
    (2600, 35_395, 10_625, 24_770),
    (3600, 35_095, 13_665, 21_430),
    (5100, 34_640, 17_716, 16_924),
  )

  handover = forecast([], with_empty_figure(empty)).handover
  expect (handover.start.aboard, handover.reserve, handover.offer) == (arrival, reserve, offer)
}

test "a storm delays the arrival and shrinks the offer" {
  expect forecast([storm(200)]).arrival() == :due(5)
  expect forecast([storm(200)]).handover.offer < forecast([]).handover.offer - 200
}

test "the fuel that's kept for storms follows what storms have burned" {
  expect forecast([storm(600)]).handover.floor == 1200
}

test "the suggested depot raises the offer, and a larger one lowers it again" {
  bare = forecast([out(100, 5100)])
  right = forecast([out(100, 5100, depot: bare.worth_leaving())])
  large = forecast([out(100, 5100, depot: bare.worth_leaving() + 1000)])

  // The last day home starts with 3,683 L, and burns 5.5% of 53,683 and 130 L more.
  expect bare.worth_leaving() == 3083 and right.worth_leaving() == 0
  expect bare.handover.offer < right.handover.offer and large.handover.offer < right.handover.offer
  expect large.handover.tightest.km == 100
}

test "no more is suggested in a camp whose depot already covers the way home from it" {
  ahead = forecast([out(100, 5100, depot: 5000), halt(100)])
  expect ahead.outlook() == :sound and ahead.worth_leaving() == 0
}

test "a depot at the station counts toward the storm fuel there, and can still be too little" {
  (depot, outlook) =
    each((10_608, Outlook.sound), (10_607, Outlook.thin), (219, Outlook.dry_homeward(300)))
  ahead = forecast(three_days_out_leaving(depot, delivered: 35_452 - depot))
  expect ahead.log.convoy.aboard == 0 and ahead.handover.offer == 0 and ahead.outlook() == outlook
}

test "a depot that's out of reach doesn't save the convoy" {
  ahead = forecast([out(100, 5100, depot: 36_000)])
  expect ahead.handover.offer == 0 and ahead.outlook() == :dry_homeward(200)
  expect ahead.last_safe_km() == 200
}

test "handing over the offer leaves just the reserve, and one liter more doesn't" {
  offer = forecast(three_days_out + [halt(100)]).handover.offer
  exact = forecast(three_days_out + [halt(100, offer)])
  expect exact.handover.offer == 0 and exact.outlook() == :sound
  expect forecast(three_days_out + [halt(100, offer + 1)]).outlook() == :thin
}

test "no date home is promised if the fuel runs out on the very last stretch" {
  offer = forecast(three_days_out + [halt(100)]).handover.offer
  ahead = forecast(three_days_out + [halt(100, offer + 1000)])
  expect ahead.outlook() == :dry_homeward(0) and ahead.home_day() is none
  expect ahead.gets_back_to(100) and not ahead.gets_back_to(0)
}

test "the reserve covers what's left of the stay, which a storm doesn't shorten" {
  stays = [[halt(100)], [storm(200)]].map(
    it => forecast(three_days_out + it).handover.way_home[0].minutes
  )
  expect stays == [1440, 2880]
}

test "a convoy that has turned back offers nothing and never arrives" {
  ahead = forecast([out(100, 5100), back(40, 2000)])
  expect ahead.handover.offer == 0 and ahead.arrival() == :turned_back
  expect ahead.handover.way_home.map(point => point.km) == [60, 0]
  expect forecast([out(100, 5100), back(100, 2000)]).outlook() == :finished
}

test "the margin and the storm days still apply once the convoy heads home" {
  ahead = forecast(two_days_out + [back(100, 4603)])

  // The last day starts with 35,452 L. It should burn 5% of the weight and 115 L, and with the
  // margin that's 5.5% and 127 L.
  expect levels(ahead.if_all_goes_well) == [35_452, 31_064]
  expect levels(ahead.handover.way_home) == [35_452, 30_625]
  expect ahead.handover.reserve == 3680  // (600 + 127 + 2,750) / 0.945
}

test "a convoy that has been to the station hauls the cargo for home, even back out to it" {
  ahead = forecast(three_days_out + [back(100, 3123), out(50, 1533)], cargo_plan())

  // 50 km burns 2.5% of 25,000 + 30,796, and at the return's 83 km a day, 60% of a day's 113 L.
  expect levels(ahead.way_out) == [29_333]
}

test "the station isn't the turning point if an earlier camp couldn't take its cargo home" {
  plan = Plan {
    ..small_plan(),
    loaded: 20_000,
    dry_tonnes: 1,
    station_cargo_tonnes: 61,
    station_days: 60,
  }

  ahead = forecast([out(100, 5100)], plan)
  expect ahead.way_out.map(it => ahead.can_turn_back(it.km, it.on_arrival)) == [false, true]
  expect ahead.outlook() != :sound and ahead.last_safe_km() == 100
}

test "too small a load runs out before the station" {
  expect forecast([], Plan { ..small_plan(), loaded: 6000 }).outlook() == :dry_outbound(200)

  // Here the load costs more than itself to haul for a day.
  plan = with_empty_figure(101, Plan { ..small_plan(), loaded: 4000 })
  expect forecast([], plan).outlook() == :dry_outbound(100)
}

test "any log that's accepted can be projected, and its offer is safe" (
  plan: Plan,
  entries: List<Entry>,
) {
  var log = Logbook(plan)
  for entry in entries {
    log = log.with_entry(log.days.size + 1, entry) catch _ { continue }
  }

  ahead = Forecast.of(log)
  expect ahead.handover.offer == 0 or ahead.outlook() == :sound
  expect ahead.worth_leaving() <= log.convoy.aboard
  expect (ahead.last_safe_km() else log.convoy.km) >= log.convoy.km
  if ahead.home_day() is some(day) {
    expect plan.date_of(day) >= plan.date_of(log.convoy.day)
  } else {
    expect ahead.outlook() is :dry_outbound(_) | :dry_homeward(_)
  }
}

test "figures at their limits can still be projected" {
  set_time_limit(120s)

  var plan = small_plan()
  plan.route[1].km = 4900
  plan.loaded = 10_000_000
  plan.margin_percent = 100
  plan.dry_tonnes = each(1, 10_000)
  plan.guesses.drive_km = each(1, 500)
  plan.guesses.drive_liters = each(101, 10_000_000)

  ahead = forecast([out(1, 0, depot: 9_000_000), out(1, 999_999, surface: :soft)], plan)
  expect ahead.handover.offer == 0 and ahead.outlook() is :dry_outbound(_)
}

test "cargo and an empty figure at their limits can still be projected" {
  set_time_limit(120s)

  var plan = small_plan()
  plan.loaded = each(1, 10_000_000)
  plan.margin_percent = 100
  (plan.station_cargo_tonnes, plan.home_cargo_tonnes) = each((0, 10_000), (10_000, 0))
  plan.guesses.drive_km = each(1, 500)
  plan.guesses.drive_liters = 10_000_000
  plan.guesses.empty_liters = each(101, 10_000_000)

  ahead = forecast([out(300, plan.loaded / 2), back(1, plan.loaded / 2)], plan)
  expect ahead.handover.offer == 0 and ahead.outlook() is :dry_homeward(_)
}

fn reserve_offer_and_tightest(entries: [Entry]) -> (Amount?, Amount, Int) {
  handover = forecast(entries).handover
  (handover.reserve, handover.offer, handover.tightest.on_arrival)
}

test "days at the station cost their fuel, and a halt uses up the stay, but neither teaches" {
  (day, count, reserve, offer) = each(
    (storm(0), 0, 10_608, 24_844),
    (storm(0), 3, 10_608, 24_844),
    (storm(500), 3, 10_608, 23_344),
    (halt(0), 2, 10_388, 25_064),
    (halt(1000), 2, 10_388, 23_064),
  )

  expect reserve_offer_and_tightest(three_days_out + List.filled(count, day))
    == (reserve, offer, 600)
}

test "what a storm taught on the trail outlasts storms at the station" {
  arrival = two_days_out + [storm(400), out(100, 4603)]
  expect reserve_offer_and_tightest(arrival + List.filled(each(0, 3), storm(0)))
    == (11_089, 23_963, 900)
}
