// Projects the rest of the traverse from the log so far.
import ./course { Trail, ground, minutes_per_day, rounded }
import ./handover { Handover }
import ./learning { dry_weight, learn }
import ./logbook { Logbook }
import ./reserve { Amount, Point, follow, least_needed }
import ./units { Km }

// The way out is the best estimate, and the way home has the plan's margin in it.
// `if_all_goes_well` is the way home without that margin.
pub data Forecast {
  log: Logbook,
  trail: Trail,
  way_out: List<Point>,
  handover: Handover,
  if_all_goes_well: List<Point>,
}

pub fn Forecast.of(log: Logbook) -> Forecast {
  // Fuel that's waiting in a depot is never offered, and nothing is once the convoy has turned
  // back.
  claim result.handover.offer <= log.convoy.aboard
  claim if log.convoy.heading == :homeward { result.handover.offer == 0 }

  // An offer rests on a projection that runs from the station right back to the base.
  claim if result.handover.offer > 0 {
    way_home = result.handover.way_home
    way_home[0].km == log.convoy.station_km and way_home[way_home.size - 1].km == 0
  }

  (plan, convoy) = (log.plan, log.convoy)
  weight = dry_weight(plan)
  is_outbound = convoy.heading == :outbound
  trail = Trail { ground: ground(log), rates: learn(log) }

  way_out = if is_outbound { follow(trail.outward(convoy.km), weight, convoy.aboard) } else { [] }
  available = way_out.last()?.on_arrival else convoy.aboard

  (turn_km, stay) = if is_outbound { (convoy.station_km, stay_left(log)) } else { (convoy.km, 0) }
  course = with_margin(trail, log).homeward(turn_km, stay, convoy.depots)
  floor = rounded(trail.rates.storm_liters * F64(plan.storm_days_in_hand))
  handover = Handover(course, weight, floor, available, is_outbound)

  kept = available - handover.offer
  var if_all_goes_well = follow(trail.homeward(turn_km, stay, convoy.depots), weight, kept)
  if_all_goes_well.truncate(handover.way_home.size)
  Forecast { log, trail, way_out, handover, if_all_goes_well }
}

fn with_margin(trail: Trail, log: Logbook) -> Trail {
  Trail { ..trail, margin_percent: log.plan.margin_percent }
}

// A storm gets no unloading done, so only halts use up the planned stay.
fn stay_left(log: Logbook) -> Amount {
  spent = log.days.count(day => day.entry.activity == :halt and day.evening.is_at_station())
  max(log.plan.station_days - spent, 0)
}

// What's been handed over, and what still can be.
pub fn Forecast.for_station(self) -> Int { @log.convoy.delivered + @handover.offer }

// The day on which the convoy reached the station or should do. It's none if it turned back first.
pub fn Forecast.arrival_day(self) -> Int? {
  if @way_out.last() is some(station) { return @day_after(station.minutes) }
  @log.days.first_where(day => day.evening.is_at_station())?.evening.day
}

pub fn Forecast.day_after(self, minutes: Int) -> Int {
  @log.convoy.day + minutes.ceil_div(minutes_per_day)
}

// The way home begins on the morning after the arrival.
pub fn Forecast.homeward_day(self, point: Point) -> Int {
  @day_after(@way_out.last()?.minutes else 0) + point.minutes.ceil_div(minutes_per_day)
}

// This is none if the fuel runs out first.
pub fn Forecast.home_day(self) -> Int? {
  if not @gets_back_to(0) { return none }
  @homeward_day(@handover.way_home[@handover.way_home.size - 1])
}

// A place where the fuel runs out is the end of the stretch that does it.
pub type Outlook = finished | sound | thin | dry_homeward(Km) | dry_outbound(Km)

pub fn Forecast.outlook(self) -> Outlook {
  claim if result == :sound {
    every point in @handover.way_home { point.on_arrival >= @handover.floor }
  }

  if @log.convoy.is_home() { return :finished }
  if first_dry(@way_out) is some(km) { return :dry_outbound(km) }
  if first_dry(@handover.way_home) is some(km) { return :dry_homeward(km) }
  if @handover.tightest().on_arrival < @handover.floor { :thin } else { :sound }
}

fn first_dry(points: [Point]) -> Km? { points.first_where(point => point.on_arrival < 0)?.km }

// Whether the fuel lasts as far as this place on the way home.
pub fn Forecast.gets_back_to(self, km: Km) -> Bool {
  @handover.way_home.all(point => point.km < km or point.on_arrival >= 0)
}

fn Forecast.reserve_from(self, km: Km) -> Amount? {
  course = with_margin(@trail, @log).homeward(km, 0, @log.convoy.depots)
  least_needed(course, dry_weight(@log.plan), @handover.floor)
}

// The farthest camp from which an outbound convoy could still turn back with its reserve whole.
pub fn Forecast.last_safe_km(self) -> Km? {
  if not @can_turn_back(@log.convoy.km, @log.convoy.aboard) { return none }
  safe = @way_out.partition_point(point => @can_turn_back(point.km, point.on_arrival))
  if safe == 0 { @log.convoy.km } else { @way_out[safe - 1].km }
}

fn Forecast.can_turn_back(self, km: Km, aboard: Int) -> Bool {
  @reserve_from(km) is some(needed) and aboard >= needed
}

// The fuel that would otherwise be hauled to the station and back to this camp, unburned.
pub fn Forecast.worth_leaving(self) -> Amount {
  convoy = @log.convoy
  if convoy.heading == :homeward or convoy.is_at_station() or @outlook() != :sound { return 0 }
  needed = @reserve_from(convoy.km) else return 0
  needed - @handover.floor
}
