// The quantities that people enter. Their limits are far beyond any real traverse, and are here to
// keep the arithmetic in range.

pub const max_liters = 10_000_000
pub const max_km = 5000

pub type Liters = Int where 0 <= it <= max_liters, "Enter from 0 to 10,000,000 liters."

// A place on the route, counted from the base.
pub type Km = Int where 0 <= it <= max_km, "Enter from 0 to 5,000 km."

pub type DailyKm = Int where 1 <= it <= 500, "Enter from 1 to 500 km."

// DailyKm doesn't name these, since any edit to its `where` counts as a change to the saved log.
pub const min_daily_km = 1
pub const max_daily_km = 500

test "the named limits of a day's distance are DailyKm's" {
  for km in -1..=max_km {
    expect (DailyKm.of(km) is not none) == (min_daily_km <= km <= max_daily_km)
  }
}
