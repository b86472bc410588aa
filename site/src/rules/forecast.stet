// Projects the rest of the traverse from the log so far.
import ./convoy { Depot, Trip }
import ./course { Trail, ground, minutes_per_day, rounded, same_ground }
import ./entry { Entry }
import ./handover { Handover }
import ./homeward_start { HomewardStart }
import ./learning {
  a_day_at_the_station_teaches_nothing, cargo_to_come_teaches_nothing, handover_teaches_nothing,
  learn, weighed_besides_fuel,
}
import ./logbook {
  Day, Logbook, are_days_alike, differ_only_in_cargo_to_come, differ_only_in_handover,
  has_no_return_drive, same_start, still_at_the_station,
}
import ./plan { Plan }
import ./reserve {
  Amount, Point, Stretch, are_on_course, follow, least_needed, lighter_needs_no_more, same_fuel_at,
}
import ./units { Km }

part proofs/forecast

// The way out is the best estimate, and the way home has the plan's margin in it.
// `if_all_goes_well` is the way home without that margin.
pub type Forecast {
  pub readonly log: Logbook,
  pub readonly trail: Trail,
  pub readonly way_out: List<Point>,
  pub readonly handover: Handover,
  pub readonly if_all_goes_well: List<Point>,
}

// These say what the log calls for. Keep them apart from the code of `Forecast.of`, which they
// check.
spec fn besides_fuel_on(log: Logbook, trip: Trip) -> Amount {
  cargo = match trip {
    :way_out => log.plan.station_cargo_tonnes
    :return_trip => log.plan.home_cargo_tonnes
  }

  // An empty figure has paid for the tractors and sleds, in each stretch's upkeep.
  fleet = if log.plan.guesses.empty_liters is not none { 0 } else { log.plan.dry_tonnes }
  (fleet + cargo) * 1000 * 10 / 8
}

spec fn besides_fuel_out(log: Logbook) -> Amount { besides_fuel_on(log, trip_now(log)) }
spec fn besides_fuel_home(log: Logbook) -> Amount { besides_fuel_on(log, trip_home(log)) }

spec fn trip_now(log: Logbook) -> Trip {
  if log.days.any(day => day.evening.km == log.convoy.station_km) { :return_trip } else { :way_out }
}

// An outbound convoy goes home by way of the station.
spec fn trip_home(log: Logbook) -> Trip {
  if log.convoy.heading == :outbound { :return_trip } else { trip_now(log) }
}

spec fn course_out(log: Logbook) -> [Stretch] {
  if log.convoy.heading == :homeward { return [] }
  Trail { ground: ground(log), rates: learn(log), trip: trip_now(log), margin_percent: 0 }.outward(
    log.convoy.km
  )
}

spec fn course_home(log: Logbook) -> [Stretch] {
  convoy = log.convoy
  trail = Trail {
    ground: ground(log),
    rates: learn(log),
    trip: trip_home(log),
    margin_percent: log.plan.margin_percent,
  }

  if convoy.heading == :homeward { return trail.homeward(convoy.km, 0, convoy.depots) }
  stay = max(log.plan.station_days - halts_at_station(log.days), 0)
  trail.homeward(convoy.station_km, stay, convoy.depots)
}

spec fn halts_at_station(days: [Day]) -> Int {
  days.count(day => day.entry.activity == :halt and day.evening.km == day.evening.station_km)
}

spec fn waiting_at(depots: [Depot], km: Km) -> Int {
  depots.sum(depot => if depot.is_waiting() and depot.km == km {
    depot.left - depot.recovered
  } else {
    0
  })
}

// The depots' fuel that's within reach from the start, which is none unless the way home begins in
// tonight's camp.
spec fn in_first_camp(log: Logbook) -> Int {
  convoy = log.convoy
  starts_here = convoy.heading == :homeward or convoy.km == convoy.station_km
  if starts_here { waiting_at(convoy.depots, convoy.km) } else { 0 }
}

spec fn waiting_beyond(depots: [Depot], km: Km) -> Int {
  depots.sum(depot => if depot.is_waiting() and depot.km > km {
    depot.left - depot.recovered
  } else {
    0
  })
}

// The way out starts with tonight's fuel, and the station's share comes from what it leaves.
spec fn is_the_way_out(points: [Point], log: Logbook, aboard_at_end: Int) -> Bool {
  convoy = log.convoy
  ends_right = if convoy.heading == :outbound and convoy.km < convoy.station_km {
    points.last() is some(end) and end.km == convoy.station_km and aboard_at_end == end.on_arrival
  } else {
    aboard_at_end == convoy.aboard
  }

  points.size == course_out(log).size
    and are_on_course(points, course_out(log), besides_fuel_out(log), convoy.aboard)
    and ends_right
}

pub fn Forecast.of(log: Logbook) -> Forecast {
  // The way home starts from what the offer leaves, and what's in the first camp's depots.
  spec left = result.handover.start.aboard - result.handover.offer + in_first_camp(log)

  // What's projected is the trip that the log calls for. SPEC.md's rules, below, are about that.
  claim is_the_way_out(result.way_out, log, result.handover.start.aboard)
  claim are_on_course(result.handover.way_home, course_home(log), besides_fuel_home(log), left)

  // SPEC.md: "The amount offered to the station never eats into the projected return reserve."
  //
  // Whichever way the convoy is heading, the reserve is the least that covers the log's way home,
  // with the plan's margin and storm days, and the cargo that will be hauled on it. What's in the
  // first camp's depots doesn't have to be aboard.
  claim result.handover.floor == rounded(learn(log).storm_liters * F64(log.plan.storm_days_in_hand))
  claim match least_needed(course_home(log), besides_fuel_home(log), result.handover.floor) {
    some(needed) => result.handover.reserve == max(needed - in_first_camp(log), 0)
    none => result.handover.reserve is none
  }

  // The offer is all that's above the reserve, and is nothing once the convoy has turned back.
  claim if log.convoy.heading == :outbound and result.handover.reserve is some(needed) {
    result.handover.offer == max(result.handover.start.aboard - needed, 0)
  }

  claim if log.convoy.heading == :homeward { result.handover.offer == 0 }

  // An offer rests on a projection that runs from the station right back to the base.
  claim if result.handover.offer > 0 {
    way_home = result.handover.way_home
    way_home[0].km == log.convoy.station_km and way_home[way_home.size - 1].km == 0
  }

  // There's a warning just when the convoy is short of its reserve, and nothing is offered then.
  claim if result.handover.reserve is some(needed) and not log.convoy.is_home() {
    (result.outlook() == :sound) == (result.handover.start.aboard >= needed)
  }

  claim result.handover.offer == 0 or result.outlook() == :sound

  // SPEC.md: "A depot's fuel counts only once the convoy has reached it."
  //
  // Fuel that's waiting in a depot is never offered.
  claim result.handover.offer <= log.convoy.aboard

  // No depot is counted twice, or anywhere but where the log has it.
  claim every point in result.way_out { point.pickup == 0 }
  claim every i, point in result.handover.way_home {
    (i == 0 or point.km < result.handover.way_home[i - 1].km)
      and point.pickup == if i == 0 { 0 } else { waiting_at(log.convoy.depots, point.km) }
  }

  // The convoy is never shown with fuel that it couldn't have. At best it has tonight's, less the
  // offer, and that of the depots that it has passed or is camped on.
  claim every point in result.handover.way_home {
    point.on_arrival
      <= log.convoy.aboard
        - result.handover.offer
        + max(waiting_beyond(log.convoy.depots, point.km), in_first_camp(log))
  } by {
    no_fuel_appears(
      result.handover.way_home,
      course_home(log),
      besides_fuel_home(log),
      left,
      in_first_camp(log),
      log.convoy.depots,
    )
  }

  // These two only serve other proofs.
  //
  // Callers speak of the log through the forecast's copy of it.
  claim identical(result.log, log)

  // A proof can only speak of a call that's known to return. This says that `least_needed` did, so
  // that `more_cargo_for_home_never_raises_the_offer` can compare two reserves.
  claim has_been_priced(log, result.handover.floor)

  (plan, convoy) = (log.plan, log.convoy)
  is_outbound = convoy.heading == :outbound
  trail = Trail { ground: ground(log), rates: learn(log), trip: convoy.trip }

  way_out = if is_outbound {
    follow(trail.outward(convoy.km), weighed_besides_fuel(plan, convoy.trip), convoy.aboard)
  } else {
    []
  }

  start = HomewardStart.as_headed(log, way_out.last()?.on_arrival else convoy.aboard)
  prove every point in way_out { point.on_arrival >= start.aboard }

  floor = rounded(trail.rates.storm_liters * F64(plan.storm_days_in_hand))
  handover = Handover(start, start.course(trail, log, plan.margin_percent), floor, is_outbound)

  hopeful = start.course(trail, log, margin_percent: 0)
  var if_all_goes_well = follow(hopeful, start.besides_fuel, start.fuel_after(handover.offer))
  if_all_goes_well.truncate(handover.way_home.size)
  Forecast { log, trail, way_out, handover, if_all_goes_well }
}

// What's been handed over, and what still can be.
pub fn Forecast.for_station(self) -> Int { @log.convoy.delivered + @handover.offer }

// A convoy that heads out to the station a second time is due there again, or out of range.
pub type Arrival = due(day: Int) | out_of_range | arrived(day: Int) | turned_back

pub fn Forecast.arrival(self) -> Arrival {
  if @way_out.last() is some(station) {
    if @outlook() is :dry_outbound(_) { return :out_of_range }
    return :due(@day_after(station.minutes))
  }

  first = @log.days.first_where(day => day.evening.is_at_station()) else return :turned_back
  :arrived(first.evening.day)
}

pub fn Forecast.day_after(self, minutes: Int) -> Int {
  @log.convoy.day + minutes.ceil_div(minutes_per_day)
}

// The way home begins on the morning after the arrival.
pub fn Forecast.homeward_day(self, point: Point) -> Int {
  @day_after(@way_out.last()?.minutes else 0) + point.minutes.ceil_div(minutes_per_day)
}

// This is none if the fuel runs out first.
pub fn Forecast.home_day(self) -> Int? {
  if not @gets_back_to(0) { return none }
  @homeward_day(@handover.way_home[@handover.way_home.size - 1])
}

// A place where the fuel runs out is the end of the stretch that does it.
pub type Outlook = finished | sound | thin | dry_homeward(Km) | dry_outbound(Km)

pub fn Forecast.outlook(self) -> Outlook {
  claim if result == :sound {
    every point in @handover.way_home { point.on_arrival >= @handover.floor }
  }

  // Until the convoy is home, there's a warning just when the projection runs low.
  claim (result == :finished) == (@log.convoy.km == 0 and @log.convoy.heading == :homeward)
  claim result == :finished
    or (result == :sound)
      == (@way_out.all(point => point.on_arrival >= 0)
        and @handover.way_home.all(point => point.on_arrival >= @handover.floor))
  claim if result == :thin {
    every point in @way_out + @handover.way_home { point.on_arrival >= 0 }
  }

  if @log.convoy.is_home() { return :finished }
  if first_dry(@way_out) is some(km) { return :dry_outbound(km) }
  if first_dry(@handover.way_home) is some(km) { return :dry_homeward(km) }
  if @handover.tightest.on_arrival < @handover.floor { :thin } else { :sound }
}

fn first_dry(points: [Point]) -> Km? { points.first_where(point => point.on_arrival < 0)?.km }

// Whether the fuel lasts as far as this place on the way home.
pub fn Forecast.gets_back_to(self, km: Km) -> Bool {
  @handover.way_home.all(point => point.km < km or point.on_arrival >= 0)
}

fn Forecast.reserve_from(self, start: HomewardStart) -> Amount? {
  start.reserve(start.course(@trail, @log, @log.plan.margin_percent), @handover.floor)
}

// The farthest camp up to which an outbound convoy could still turn back with its reserve whole.
pub fn Forecast.last_safe_km(self) -> Km? {
  if not @can_turn_back(@log.convoy.km, @log.convoy.aboard) { return none }
  station = @way_out.last() else return @log.convoy.km

  // The station is asked last. Its cargo comes off there, so it may do when earlier camps don't.
  camps = @way_out[..@way_out.size - 1]
  safe = camps.partition_point(point => @can_turn_back(point.km, point.on_arrival))
  if safe == camps.size and @can_turn_back(station.km, station.on_arrival) { return station.km }
  if safe == 0 { @log.convoy.km } else { camps[safe - 1].km }
}

fn Forecast.can_turn_back(self, km: Km, aboard: Int) -> Bool {
  @reserve_from(HomewardStart.turning_at(@log, km, aboard)) is some(needed) and aboard >= needed
}

// The fuel that would otherwise be hauled to the station and back to this camp, unburned.
pub fn Forecast.worth_leaving(self) -> Amount {
  convoy = @log.convoy
  if convoy.heading == :homeward or convoy.is_at_station() or @outlook() != :sound { return 0 }
  needed = @reserve_from(HomewardStart(@log, convoy.km, :return_trip, convoy.aboard)) else return 0

  // The storm fuel comes back aboard, even if this camp's depots already cover the rest and more.
  max(needed - @handover.floor, 0)
}
