// What's known before the convoy sets out.
import time
import ./entry { Surface }
import ./units { DailyKm, Km, Liters, max_km, max_liters }

pub type Name = Text where not it.is_blank(), "Enter a name."
pub type Departure = time.Date where 1950 <= it.year <= 2200, "Enter a year from 1950 to 2200."
pub type Load = Int where 1 <= it <= max_liters, "Enter from 1 to 10,000,000 liters."
pub type Tonnes = Int where 1 <= it <= 10_000, "Enter from 1 to 10,000 tonnes."
pub type CargoTonnes = Int where 0 <= it <= 10_000, "Enter from 0 to 10,000 whole tonnes."
pub type LegKm = Int where 1 <= it <= max_km, "Enter from 1 to 5,000 km."
pub type Percent = Int where 0 <= it <= 100, "Enter from 0 to 100 percent."
pub type Days = Int where 0 <= it <= 60, "Enter from 0 to 60 days."

// A part of the route, named for the place where it ends.
pub data Leg { to: Name, km: LegKm, surface: Surface }

pub type Route = List<Leg>
  where it.size >= 1 and it.sum(leg => leg.km) <= max_km, "The route has to be 1 to 5,000 km long."

// The planner's figures, which the log gradually replaces. The first two are for a day on firm
// snow with the full load, and `empty_liters` is for that same drive with no fuel or cargo aboard.
pub data Guesses {
  drive_km: DailyKm,
  drive_liters: Load,
  empty_liters: Liters? = none,
  camp_liters: Liters,
  storm_liters: Liters,
}
  where camp_liters < drive_liters, "A day's drive has to burn more than a day in camp.",
    camp_liters < (empty_liters else drive_liters),
    "A drive with empty sleds has to burn more than a day in camp.",
    (empty_liters else drive_liters) <= drive_liters,
    "A drive with empty sleds can't burn more than one with the full load."

// Each cargo is on top of `dry_tonnes`.
pub data Plan {
  name: Name,
  base: Name,
  departure: Departure,
  loaded: Load,
  dry_tonnes: Tonnes,
  station_cargo_tonnes: CargoTonnes = 0,
  home_cargo_tonnes: CargoTonnes = 0,
  requested: Liters,
  route: Route,
  margin_percent: Percent,
  storm_days_in_hand: Days,
  station_days: Days,
  guesses: Guesses,
}

pub data Waypoint { name: Text, km: Int }

pub fn Plan.station(self) -> Str { @route[@route.size - 1].to }
pub fn Plan.station_km(self) -> Km { @route.sum(leg => leg.km) }

// Every named place, from the base to the station.
pub fn Plan.waypoints(self) -> List<Waypoint> {
  var waypoints: List<Waypoint> = [Waypoint { name: @base, km: 0 }], km = 0
  for leg in @route {
    km += leg.km
    waypoints.push(Waypoint { name: leg.to, km })
  }

  waypoints
}

// Day 1 is the day of departure.
pub fn Plan.date_of(self, day: Int) -> time.Date {
  @departure.plus_days(day - 1) else panic("no traverse lasts for thousands of years")
}
