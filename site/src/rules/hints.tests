import ./fixtures { halt, out, small_plan }
import ./made_up { made_up_traverse }

test "the expected burn allows for the surface and the load" {
  before = Logbook.of(small_plan(), [out(100, 5100, depot: 14_900)])
  expect expected_burn(before, out(40, 0, surface: :soft).activity) == 2500  // 100 + 75 × 40 × 80%
  expect (expected_burn(before, :storm), expected_burn(before, :halt)) == (200, 100)
}

test "the surface ahead depends on which way the convoy is going" {
  before = Logbook.of(small_plan(), [out(50, 0, surface: :ice)])
  expect (surface_ahead(before, :outbound), surface_ahead(before, :homeward)) == (:firm, :ice)
}

test "a depot is suggested on the trail, but not at the station or for an impossible day" {
  before = Logbook(small_plan())

  // Hauled on, 3,083 L shrinks to 2,783 at the station. Hauling it back would take 3,452.
  expect depot_idea(before, out(100, 5100)) == DepotIdea { liters: 3083, gain: 669 }
  expect depot_idea(before, out(300, 15_100)) is none
  expect depot_idea(before, out(100, 50_001)) is none
}

test "the day's offer ignores what the entry hands over" {
  before = Logbook.of(small_plan(), [out(300, 15_100)])

  // Of 34,800 L, the way home takes 10,397 and the stay's last day takes 110.
  expect offer_on_the_day(before, halt(100, 34_000)) == 24_293
}

test "the day's offer leaves out what the same entry puts in a depot" {
  before = Logbook.of(small_plan(), [out(300, 15_100)])
  offers = [5000, 10_200, 34_500].map(depot => offer_on_the_day(before, halt(100, depot: depot)))

  // A depot at the station is within reach, so a small one is just part of the reserve of 10,507 L.
  // But only what's aboard can be offered.
  expect offers == [24_293, 24_293, 300]
}

test "the day's offer can always be logged, and one liter more can't without a warning" (
  seed: u32,
) {
  for ahead in made_up_traverse(seed).filter(it => it.log.convoy.is_at_station()) {
    last = ahead.log.days.size - 1
    (before, entry) = (ahead.log.through(last), ahead.log.days[last].entry)
    offer = offer_on_the_day(before, entry) else panic("that day was accepted")
    expect taken_from_reserve(before, entry) == max(entry.delivered - offer, 0)
    if offer == 0 { continue }

    exact = forecast_after(before, Entry { ..entry, delivered: offer })
    expect exact?.outlook() == :sound and exact?.handover.offer == 0
    expect forecast_after(before, Entry { ..entry, delivered: offer + 1 })?.outlook() != :sound
  }
}
