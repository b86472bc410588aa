import ./entry { Entry }
import ./fixtures { back, halt, out, small_plan, three_days_out }
import ./logbook { Logbook }

fn figures_after(entries: [Entry]) -> RoundFigures {
  RoundFigures.of(Forecast.of(Logbook.of(small_plan(), entries)))
}

test "what's aboard or handed over is to the nearest 1,000 L, or exact if it's less" {
  (exact, round) = each(
    (0, 0),
    (1, 1),
    (499, 499),
    (500, 500),
    (999, 999),
    (1000, 1000),
    (1499, 1000),
    (1500, 2000),
    (20_499, 20_000),
    (20_500, 21_000),
  )

  expect figures_after([halt(50_000 - exact)]).aboard == round
  expect figures_after(three_days_out + [halt(100, exact)]).delivered == round
}

test "the offer is never rounded up into the reserve" {
  (exact, round) = each(
    (0, 0),
    (999, 999),
    (1000, 1000),
    (1499, 1000),
    (1500, 1000),
    (1999, 1000),
    (24_854, 24_000),
  )

  // After the halt's own 100 L, there's 24,854 L to spare.
  expect figures_after(three_days_out + [halt(100, 24_854 - exact)]).offer == round
}

test "there's no offer once the convoy has turned back" {
  expect figures_after([out(100, 5100), back(40, 2000)]).offer is none
}
