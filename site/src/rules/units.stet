// The quantities that people enter. Their limits are far beyond any real traverse, and are here to
// keep the arithmetic in range.

pub const max_liters = 10_000_000
pub const max_km = 5000

pub type Liters = Int where 0 <= it <= max_liters, "Enter from 0 to 10,000,000 liters."

// A place on the route, counted from the base.
pub type Km = Int where 0 <= it <= max_km, "Enter from 0 to 5,000 km."

pub type DailyKm = Int where 1 <= it <= 500, "Enter from 1 to 500 km."
