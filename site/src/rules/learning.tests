import ./entry { Entry }
import ./fixtures { back, halt, out, small_plan, storm }

fn learned(entries: [Entry]) -> Rates { learn(Logbook.of(small_plan(), entries)) }

// Liters a kilometer with the full load, which the plan puts at 50 on firm snow.
fn thirst(rates: Rates, surface: Surface, trip: Trip = :way_out) -> Text {
  (rates.on(trip, surface).burn * 100_000.0).to_fixed(2)
}

fn pace(rates: Rates, surface: Surface, trip: Trip = :way_out) -> Text {
  rates.on(trip, surface).km_per_day.to_fixed(1)
}

test "an empty log gives the plan's figures" {
  rates = learned([])
  expect Surface.all.map(it => thirst(rates, it)) == ["40.00", "50.00", "62.50", "75.00"]
  expect Surface.all.map(it => pace(rates, it)) == ["110.0", "100.0", "75.0", "60.0"]
  expect (rates.storm_liters, rates.camp_liters, rates.storms_per_drive) == (200.0, 100.0, 0.1)
}

test "burning less because the sleds are lighter isn't taken for better snow" {
  // The second day starts at 60% of the full weight, and hauling takes 60% of the fuel.
  expect thirst(learned([out(100, 5100, depot: 34_900), out(100, 3100)]), :firm) == "50.00"
}

test "the plan counts as one day, and an unseen surface follows the others" {
  rates = learned([out(100, 7100)])
  expect thirst(rates, :firm) == "60.00" and thirst(rates, :soft) == "90.00"
}

test "each surface learns its own rate" {
  // Firm snow goes to plan. Soft snow takes twice the plan's 3,600 L, at 80% of the full weight.
  rates = learned([out(100, 5100, depot: 14_900), out(60, 7300, surface: :soft)])
  expect thirst(rates, :soft) == "108.33"  // 75 × (1 + 1.6) / (1 + 0.8)
  expect thirst(rates, :firm) == "61.11"   // 50 × (2.6 / 1.8 + 1) / 2
}

test "storms and halts are learned apart from each other and from driving" {
  rates = learned([storm(500), storm(800), halt(300)])
  expect (rates.storm_liters, rates.camp_liters) == (500.0, 200.0)
  expect (rates.storms_per_drive, rates.halts_per_drive) == (0.3, 0.1)
  expect thirst(rates, :firm) == "50.00"
}

test "arriving early and staying at the station don't count as delays" {
  rates = learned([out(140, 0), out(150, 0), out(10, 0), halt(100), storm(200)])
  expect pace(rates, :firm) == "130.0"
  expect (rates.storms_per_drive, rates.halts_per_drive) == (1.0 / 13.0, 0.0)
}

test "a depot weighs on the sleds from where it's picked up" {
  log = Logbook.of(small_plan(), [out(100, 0, depot: 20_000), out(75, 0), back(100, 0)])
  expect hauls(log, 0.0).map(haul => haul.weighed) == [100_000.0, 80_000.0, 85_000.0]
}

test "with enough days, a wrong plan hardly matters" {
  var plan = small_plan()
  plan.route[1].km = 4000
  plan.loaded = 950_000
  plan.guesses.drive_liters = 10_100

  // Each day really takes 2% of the weight, which is twice what the plan says.
  var entries = List<Entry>(), weight = 1_000_000
  for _ in 0..40 {
    entries.push(out(100, weight / 50 + 100))
    weight -= weight / 50 + 100
  }

  expect 0.0195 < learn(Logbook.of(plan, entries)).on(:way_out, :firm).burn * 100.0 < 0.02
}

test "the return starts from the way out's rates, which count as one full-load day" {
  // Both days' hauling takes 1.4 times the plan's.
  there = [out(150, 10_600), out(150, 9487)].list()
  before = learned(there)
  expect before.return_trip == before.way_out.map(rate => SurfaceRate { ..rate, days_logged: 0 })
  expect (thirst(before, :firm), pace(before, :firm)) == ("64.79", "125.0")

  // A full-load day is now 8,099 L. At 79.9% of the weight, 75 km should take 3,883 L.
  after = learned(there + [back(75, 5100)])
  expect after.way_out == before.way_out
  expect thirst(after, :firm, :return_trip) == "70.83"  // 64.79 × (8,099 + 5,000) / (8,099 + 3,883)
  expect pace(after, :firm, :return_trip) == "100.0" and pace(after, :soft, :return_trip) == "60.0"
}

test "the return is every drive after the station is first reached, whichever way it heads" {
  log = Logbook.of(small_plan(), [
    out(100, 0), back(50, 0), out(250, 0), back(50, 0), out(20, 0), out(30, 0),
  ])
  expect hauls(log, 0.0).map(haul => haul.trip)
    == [:way_out, :way_out, :way_out, :return_trip, :return_trip, :return_trip]
}
