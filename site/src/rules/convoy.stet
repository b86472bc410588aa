// The fuel ledger: where the convoy is, and where every liter has gone.
import ./entry { Activity, Entry, Heading }
import ./units { Km, Liters }

// A depot is waiting while it still lies on the convoy's way home.
pub data Depot { laid_on: Int, km: Km, left: Liters, recovered: Liters = 0, is_waiting: Bool }

pub fn Depot.remaining(self) -> Int { @left - @recovered }

pub type Refusal =
  | already_home
  | already_at_station
  | still_at_base
  | not_at_station
  | not_enough_fuel(available: Int)
  | depot_not_reached(laid_on: Int)
  | more_than_depot_holds(Depot)

pub type Convoy {
  pub readonly station_km: Km,
  pub readonly loaded: Liters,
  pub readonly day: Int = 0,
  pub readonly km: Km = 0,
  pub readonly heading: Heading = :outbound,
  pub readonly burned: Int = 0,
  pub readonly delivered: Int = 0,
  pub readonly depots: List<Depot> = [],
  pub readonly aboard: Liters,
}
  // Fuel loaded always equals fuel burned, delivered, left in depots and still aboard.
  claim @loaded == @burned + @delivered + @depots.sum(depot => depot.remaining()) + @aboard
  // The books are never balanced by a negative amount.
  claim @burned >= 0 and @delivered >= 0
  claim every depot in @depots { depot.recovered <= depot.left }
  // A waiting depot is untouched, and lies between the convoy and home.
  claim every depot in @depots {
    if depot.is_waiting { depot.recovered == 0 and depot.km <= @km }
  }
  claim @km <= @station_km

pub fn Convoy.new(station_km: Km, loaded: Liters) -> Convoy {
  Convoy { station_km, loaded, aboard: loaded }
}

pub fn Convoy.in_depots(self) -> Int { @depots.sum(depot => depot.remaining()) }
pub fn Convoy.is_at_station(self) -> Bool { @km == @station_km }
pub fn Convoy.is_home(self) -> Bool { @km == 0 and @heading == :homeward }

// Odometers run long, so distance past either end of the route is taken to be detours.
pub fn Convoy.km_after(self, activity: Activity) -> Km {
  :drive(drive) = activity else return @km
  match drive.heading {
    :outbound => min(@km + drive.km, @station_km)
    :homeward => max(@km - drive.km, 0)
  }
}

// Whether a day spent like this brings the convoy back to the depot.
pub fn Convoy.reaches(self, depot: Depot, activity: Activity) -> Bool {
  :drive(drive) = activity else return false
  depot.is_waiting and drive.heading == :homeward and @km_after(activity) <= depot.km
}

// The convoy on the evening of the day that `entry` describes.
pub fn Convoy.after(self, entry: Entry) -> Convoy fails Refusal {
  claim if succeeds {
    result.loaded == @loaded
      and result.station_km == @station_km
      and result.day == @day + 1
      and result.burned == @burned + entry.burned
      and result.delivered == @delivered + entry.delivered
  }

  claim if succeeds and entry.delivered > 0 { result.km == @station_km }

  // A depot's fuel counts only once the convoy has reached it. No depot changes unless the day's
  // drive passed over it on the way home.
  claim if succeeds {
    every i, depot in @depots {
      result.depots[i] == depot or (result.heading == :homeward and result.km <= depot.km <= @km)
    }
  }

  // So a day can't spend more than was aboard that morning and in the depots that it came to.
  claim if succeeds {
    entry.burned + entry.left_in_depot + entry.delivered + result.aboard
      <= @aboard + @depots.sum(depot => if depot.is_waiting and depot.km >= result.km {
        depot.left
      } else {
        0
      })
  }

  @check_travel(entry.activity)
  km = @km_after(entry.activity)
  heading = if entry.activity is :drive(drive) { drive.heading } else { @heading }
  if entry.delivered > 0 and km != @station_km { fail Refusal.not_at_station }

  var depots = @depots_after_pickups(entry)
  available = @aboard + @in_depots() - depots.sum(depot => depot.remaining())
  spent = entry.burned + entry.left_in_depot + entry.delivered
  if spent > available { fail Refusal.not_enough_fuel(available) }

  day = @day + 1
  if entry.left_in_depot > 0 {
    // Fuel that's dropped on the way home stays where it is.
    is_waiting = heading == :outbound
    depots.push(Depot { laid_on: day, km, left: entry.left_in_depot, is_waiting })
  }

  Convoy {
    ..self,
    day,
    km,
    heading,
    burned: @burned + entry.burned,
    delivered: @delivered + entry.delivered,
    depots,
    aboard: available - spent,
  }
}

fn Convoy.check_travel(self, activity: Activity) {
  if @is_home() { fail Refusal.already_home }
  :drive(drive) = activity else return
  if drive.heading == :outbound and @is_at_station() { fail Refusal.already_at_station }
  if drive.heading == :homeward and @km == 0 { fail Refusal.still_at_base }
}

fn Convoy.depots_after_pickups(self, entry: Entry) -> List<Depot> {
  for pickup in entry.short_pickups {
    if not @depots.any(
      depot => depot.laid_on == pickup.laid_on and @reaches(depot, entry.activity)
    ) {
      fail Refusal.depot_not_reached(pickup.laid_on)
    }
  }

  depots =
    @depots.map(depot => if @reaches(depot, entry.activity) { dug_up(depot, entry) } else { depot })
  if depots.first_where(depot => depot.recovered > depot.left) is some(overdrawn) {
    fail Refusal.more_than_depot_holds(overdrawn)
  }

  depots
}

fn dug_up(depot: Depot, entry: Entry) -> Depot {
  short = entry.short_pickups.first_where(pickup => pickup.laid_on == depot.laid_on)
  Depot { ..depot, recovered: short?.recovered else depot.left, is_waiting: false }
}
