// The fuel ledger: where the convoy is, and where every liter has gone.
import ./entry { Activity, Entry, Heading }
import ./units { Km, Liters }

// A depot is waiting while it lies on the convoy's way home. One that's laid while heading home is
// dropped, until the convoy drives out to it again.
pub type DepotState = waiting | dropped | dug_up

// `recovered` is all that it has given so far, in its camp or on being dug up.
pub data Depot { laid_on: Int, km: Km, left: Liters, recovered: Liters = 0, state: DepotState }

pub fn Depot.is_waiting(self) -> Bool { @state == :waiting }
pub fn Depot.remaining(self) -> Int { @left - @recovered }

// The return is every drive after the day that first reaches the station, whichever way it heads.
// Turning back before that is still part of the way out.
pub table Trip | label: Str {
  way_out      | "The way out"
  return_trip  | "The return"
}

pub type Refusal =
  | already_home
  | already_at_station
  | still_at_base
  | camp_past_station(Km)
  | camp_not_ahead(morning: Km)
  | not_at_station
  | not_enough_fuel(available: Int)
  | depot_not_reached(laid_on: Int)
  | depot_not_in_camp(laid_on: Int)
  | more_than_depot_holds(Depot)

// `trip` is the one that the next drive will belong to.
pub type Convoy {
  pub readonly station_km: Km,
  pub readonly loaded: Liters,
  pub readonly day: Int = 0,
  pub readonly km: Km = 0,
  pub readonly heading: Heading = :outbound,
  pub readonly trip: Trip = :way_out,
  pub readonly burned: Int = 0,
  pub readonly delivered: Int = 0,
  pub readonly depots: List<Depot> = [],
  pub readonly aboard: Liters,
}
  // Fuel loaded always equals fuel burned, delivered, left in depots and still aboard.
  claim @loaded == @burned + @delivered + @depots.sum(depot => depot.remaining()) + @aboard
  // The books are never balanced by a negative amount.
  claim @burned >= 0 and @delivered >= 0
  // No depot gives more in all than was left in it.
  claim every depot in @depots { depot.recovered <= depot.left }
  // A waiting depot lies between the convoy and home, and a dropped one never does.
  claim every depot in @depots {
    if depot.is_waiting() { depot.km <= @km }
  }
  claim every depot in @depots {
    if depot.state == :dropped {
      depot.km > @km or (depot.km == @km and @heading == :homeward)
    }
  }
  claim @km <= @station_km
  claim if @heading == :homeward { @km < @station_km }
  // A homeward convoy has dug up every depot that it has come to.
  claim every depot in @depots {
    if depot.is_waiting() and @heading == :homeward { depot.km < @km }
  }

pub fn Convoy.new(station_km: Km, loaded: Liters) -> Convoy {
  claim result.station_km == station_km and result.loaded == loaded and result.aboard == loaded
  claim result.km == 0 and result.heading == :outbound and result.depots.is_empty()

  Convoy { station_km, loaded, aboard: loaded }
}

pub fn Convoy.in_depots(self) -> Int {
  claim result == @depots.sum(depot => depot.left - depot.recovered)

  @depots.sum(depot => depot.remaining())
}

pub fn Convoy.is_at_station(self) -> Bool { @km == @station_km }
pub fn Convoy.is_home(self) -> Bool { @km == 0 and @heading == :homeward }

// Without a position, the distance has to be trusted. Odometers run long, though, so what's past
// either end of the route is taken to be detours.
pub fn Convoy.km_after(self, activity: Activity) -> Km {
  :drive(drive) = activity else return @km
  if drive.camp_km is some(camp) { return camp }
  match drive.heading {
    :outbound => min(@km + drive.km, @station_km)
    :homeward => max(@km - drive.km, 0)
  }
}

// Whether a day spent like this brings the convoy back to the depot.
pub fn Convoy.reaches(self, depot: Depot, activity: Activity) -> Bool {
  :drive(drive) = activity else return false
  depot.is_waiting() and drive.heading == :homeward and @km_after(activity) <= depot.km
}

// Whether a day spent like this can take some of the depot's fuel and leave the rest.
pub fn Convoy.can_take_from(self, depot: Depot, activity: Activity) -> Bool {
  activity is not :drive(_) and depot.km == @km and depot.state != :dug_up
}

spec fn found_in(depot: Depot, entry: Entry) -> Int {
  entry.short_pickups.first_where(pickup => pickup.laid_on == depot.laid_on)?.recovered
    else (depot.left - depot.recovered)
}

spec fn taken_from(depot: Depot, entry: Entry) -> Int {
  entry.withdrawals.sum(it => if it.laid_on == depot.laid_on { it.liters } else { 0 })
}

spec fn Convoy.stays_beside(self, depot: Depot, entry: Entry) -> Bool {
  entry.activity is :storm | :halt and depot.km == @km and depot.state != :dug_up
}

spec fn Convoy.asked_of(self, depot: Depot, entry: Entry) -> Int {
  if @reaches(depot, entry.activity) { return found_in(depot, entry) }
  if @stays_beside(depot, entry) { taken_from(depot, entry) } else { 0 }
}

spec fn Convoy.is_possible(self, entry: Entry) -> Bool {
  has_trail_ahead = match entry.activity {
    :drive(drive) => @km != if drive.heading == :outbound { @station_km } else { 0 }
    :storm | :halt => true
  }

  is_camp_ahead = match entry.drive()?.camp_km {
    some(camp) if entry.drive()?.heading == :outbound => @km < camp <= @station_km
    some(camp) => camp < @km
    none => true
  }

  names_reached_depots = every pickup in entry.short_pickups {
    any depot in @depots {
      depot.laid_on == pickup.laid_on and @reaches(depot, entry.activity)
    }
  }

  takes_from_the_camp = every withdrawal in entry.withdrawals {
    any depot in @depots {
      depot.laid_on == withdrawal.laid_on and @stays_beside(depot, entry)
    }
  }

  finds_no_extra = every depot in @depots {
    depot.recovered + @asked_of(depot, entry) <= depot.left
  }

  found = @depots.sum(depot => @asked_of(depot, entry))

  (@km > 0 or @heading == :outbound)
    and has_trail_ahead
    and is_camp_ahead
    and names_reached_depots
    and takes_from_the_camp
    and finds_no_extra
    and (entry.delivered == 0 or @km_after(entry.activity) == @station_km)
    and entry.burned + entry.left_in_depot + entry.delivered <= @aboard + found
}

spec fn Convoy.moves_as_told(self, entry: Entry, evening: Convoy) -> Bool {
  // The convoy moves only by driving. It camps where the entry says, and otherwise goes as far as
  // the distance or the route's end.
  camps_right = (evening.km, evening.heading) == match entry.activity {
    :drive(drive) if drive.camp_km is some(camp) => (camp, drive.heading)
    :drive(drive) if drive.heading == :outbound =>
      (min(@km + drive.km, @station_km), Heading.outbound)
    :drive(drive) => (max(@km - drive.km, 0), Heading.homeward)
    :storm | :halt => (@km, @heading)
  }

  // Every drive gains ground in its own direction.
  gains_ground = match entry.activity {
    :drive(drive) => if drive.heading == :outbound { evening.km > @km } else { evening.km < @km }
    :storm | :halt => true
  }

  // The return begins once the station has been reached, and nothing ends it.
  is_on_the_return = @trip == :return_trip or evening.km == @station_km

  camps_right and gains_ground and (evening.trip == :return_trip) == is_on_the_return
}

// Whether `later` is what the day makes of one of the morning's depots.
spec fn Convoy.is_depot_after(
  self,
  depot: Depot,
  later: Depot,
  entry: Entry,
  evening: Convoy,
) -> Bool {
  // A waiting depot that the convoy comes back to gives what the entry says was found, or else all
  // that it still holds. One that it stays beside gives what the entry takes.
  given = if depot.is_waiting() and evening.heading == :homeward and evening.km <= depot.km {
    found_in(depot, entry)
  } else {
    if @stays_beside(depot, entry) { taken_from(depot, entry) } else { 0 }
  }

  // Driving homeward over a waiting depot digs it up for good, and a dropped one waits once the
  // convoy is back out to it. Nothing else about a depot changes.
  state = match (depot.state, evening.heading) {
    (:waiting, :homeward) if evening.km <= depot.km => DepotState.dug_up
    (:dropped, :outbound) if evening.km >= depot.km => DepotState.waiting
    else => depot.state
  }

  later.recovered - depot.recovered == given
    and later == Depot { ..depot, recovered: later.recovered, state }
}

// The convoy on the evening of the day that `entry` describes.
pub fn Convoy.after(self, entry: Entry) -> Convoy fails Refusal {
  // SPEC.md: "Fuel loaded always equals fuel burned, delivered, left in depots and still aboard."
  //
  // Convoy's own claim has the sum. A day adds to those accounts just what its entry says.
  claim if succeeds {
    result.loaded == @loaded
      and result.station_km == @station_km
      and result.day == @day + 1
      and result.burned == @burned + entry.burned
      and result.delivered == @delivered + entry.delivered
  }

  // What the entry leaves is one new depot at the evening's camp, and there's no other.
  claim if succeeds {
    result.depots.size == @depots.size + min(entry.left_in_depot, 1)
  }

  claim if succeeds and entry.left_in_depot > 0 {
    result.depots[@depots.size] == Depot {
      laid_on: result.day,
      km: result.km,
      left: entry.left_in_depot,
      state: if result.heading == :outbound { :waiting } else { :dropped },
    }
  }

  // SPEC.md: "A depot's fuel counts only once the convoy has reached it."
  //
  // No depot gives any unless the day passed over it on the way home or was spent beside it, and
  // none does once it's been dug up.
  claim if succeeds {
    every i, depot in @depots {
      result.depots[i].remaining() == depot.remaining()
        or (depot.state != :dug_up and result.km <= depot.km <= @km)
    }
  }

  // So a day can't spend more than was aboard that morning and in the depots that it came to.
  claim if succeeds {
    entry.burned + entry.left_in_depot + entry.delivered + result.aboard
      <= @aboard + @depots.sum(depot => {
        if depot.state != :dug_up and result.km <= depot.km <= @km { depot.remaining() } else { 0 }
      })
  }

  // The rest are README.md's rules for a day. It does what its entry says, hands over only at the
  // station, and is refused only if it couldn't have happened.
  claim if succeeds { @moves_as_told(entry, result) }
  claim if succeeds {
    every i, depot in @depots { @is_depot_after(depot, result.depots[i], entry, result) }
  }

  claim if succeeds and entry.delivered > 0 { result.km == @station_km }
  claim succeeds == @is_possible(entry)

  @check_travel(entry.activity)
  km = @km_after(entry.activity)
  heading = if entry.activity is :drive(drive) { drive.heading } else { @heading }
  if entry.delivered > 0 and km != @station_km { fail Refusal.not_at_station }

  var depots = @depots_after(entry)
  available = @aboard + @in_depots() - depots.sum(depot => depot.remaining())
  spent = entry.burned + entry.left_in_depot + entry.delivered
  if spent > available { fail Refusal.not_enough_fuel(available) }

  day = @day + 1
  if entry.left_in_depot > 0 {
    state = if heading == :outbound { DepotState.waiting } else { :dropped }
    depots.push(Depot { laid_on: day, km, left: entry.left_in_depot, state })
  }

  Convoy {
    ..self,
    day,
    km,
    heading,
    trip: if km == @station_km { :return_trip } else { @trip },
    burned: @burned + entry.burned,
    delivered: @delivered + entry.delivered,
    depots,
    aboard: available - spent,
  }
}

fn Convoy.check_travel(self, activity: Activity) {
  if @is_home() { fail Refusal.already_home }
  :drive(drive) = activity else return
  if drive.heading == :outbound and @is_at_station() { fail Refusal.already_at_station }
  if drive.heading == :homeward and @km == 0 { fail Refusal.still_at_base }

  camp = drive.camp_km else return
  if camp > @station_km { fail Refusal.camp_past_station(camp) }
  is_ahead = if drive.heading == :outbound { camp > @km } else { camp < @km }
  if not is_ahead { fail Refusal.camp_not_ahead(@km) }
}

fn Convoy.depots_after(self, entry: Entry) -> List<Depot> {
  for pickup in entry.short_pickups {
    if not @depots.any(
      depot => depot.laid_on == pickup.laid_on and @reaches(depot, entry.activity)
    ) {
      fail Refusal.depot_not_reached(pickup.laid_on)
    }
  }

  for withdrawal in entry.withdrawals {
    if not @depots.any(
      depot => depot.laid_on == withdrawal.laid_on and @can_take_from(depot, entry.activity)
    ) {
      fail Refusal.depot_not_in_camp(withdrawal.laid_on)
    }
  }

  if @depots.first_where(depot => @given_by(depot, entry) > depot.remaining()) is some(overdrawn) {
    fail Refusal.more_than_depot_holds(overdrawn)
  }

  @depots.map(depot => Depot {
    ..depot,
    recovered: depot.recovered + @given_by(depot, entry),
    state: @state_after(depot, entry.activity),
  })
}

fn Convoy.given_by(self, depot: Depot, entry: Entry) -> Int {
  if @reaches(depot, entry.activity) {
    short = entry.short_pickups.first_where(pickup => pickup.laid_on == depot.laid_on)
    return short?.recovered else depot.remaining()
  }

  if not @can_take_from(depot, entry.activity) { return 0 }
  entry.withdrawals.sum(it => if it.laid_on == depot.laid_on { it.liters } else { 0 })
}

fn Convoy.state_after(self, depot: Depot, activity: Activity) -> DepotState {
  if @reaches(depot, activity) { return :dug_up }
  :drive(drive) = activity else return depot.state
  is_regained = drive.heading == :outbound and depot.km <= @km_after(activity)
  if depot.state == :dropped and is_regained { :waiting } else { depot.state }
}
