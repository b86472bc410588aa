// Learns the convoy's consumption and pace from its log.
//
// A day's drive burns what a day in camp does, plus the hauling, which for each kilometer is a
// straight line in the weight. The plan gives that line, and what's learned for each surface scales
// all of it, so what's learned from heavy sleds still holds for light ones. The distance is what
// was gained along the route, so the forecast pays for detours like those so far.
//
// The way out starts from the plan's rates, and the return from the way out's. Each then learns
// from its own drives alone.
import ./convoy { Trip }
import ./entry { Activity, Entry, Surface }
import ./logbook {
  Day, Logbook, are_days_alike, differ_only_in_cargo_to_come, differ_only_in_handover,
  has_no_return_drive, is_day_alike, same_start, the_return_goes_on,
}
import ./plan { Plan }
import ./units { Liters }

part proofs/learning

// Weights are counted in liters of fuel, which weighs 0.8 kg a liter.
pub const liters_per_tonne = 1250

// Until the log says otherwise, one storm day is expected for this many days of driving.
const drives_per_storm = 10.0

// A kilometer's hauling takes `fixed` liters, and `burn` more for each liter that's weighed.
pub data SurfaceRate { fixed: F64, burn: F64, km_per_day: F64, days_logged: Int }

pub fn SurfaceRate.hauling(self, km: F64, weighed: F64) -> F64 {
  @fixed * km + @burn * km * weighed
}

pub data Rates {
  way_out: List<SurfaceRate>,
  return_trip: List<SurfaceRate>,
  storm_liters: F64,
  camp_liters: F64,
  storms_per_drive: F64,
  halts_per_drive: F64,
}

pub fn Rates.on(self, trip: Trip, surface: Surface) -> SurfaceRate {
  match trip {
    :way_out => @way_out[Int(surface)]
    :return_trip => @return_trip[Int(surface)]
  }
}

// One day's drive. `weighed` is the mean over its distance, and `liters` leaves out the camp's
// share.
pub data Haul {
  day: Int,
  trip: Trip,
  surface: Surface,
  km: F64,
  weighed: F64,
  liters: F64,
  is_full_day: Bool,
}

// What's weighed is what `burn` is charged on. That's always the fuel and the cargo. The tractors
// and sleds are weighed too, unless the plan has an empty figure, when `fixed` pays for them.
pub fn weighed_fleet(plan: Plan) -> Int {
  if plan.guesses.empty_liters is none { plan.dry_tonnes * liters_per_tonne } else { 0 }
}

pub fn weighed_besides_fuel(plan: Plan, trip: Trip) -> Int {
  cargo = if trip == :way_out { plan.station_cargo_tonnes } else { plan.home_cargo_tonnes }
  weighed_fleet(plan) + cargo * liters_per_tonne
}

pub fn weighed_at_departure(plan: Plan) -> Int {
  weighed_besides_fuel(plan, :way_out) + plan.loaded
}

pub fn learn(log: Logbook) -> Rates {
  camp_liters = mean_burn(log, :halt, log.plan.guesses.camp_liters)
  logged = hauls(log, camp_liters)
  at_departure = F64(weighed_at_departure(log.plan))
  way_out = learn_trip(planned_rates(log.plan), at_departure, part_of(logged, :way_out))

  Rates {
    way_out,
    return_trip: learn_trip(way_out, at_departure, part_of(logged, :return_trip)),
    storm_liters: mean_burn(log, :storm, log.plan.guesses.storm_liters),
    camp_liters,
    storms_per_drive: (1.0 + days_lost(log, :storm)) / (drives_per_storm + F64(logged.size)),
    halts_per_drive: days_lost(log, :halt) / (drives_per_storm + F64(logged.size)),
  }
}

fn part_of(logged: [Haul], trip: Trip) -> List<Haul> { logged.filter(haul => haul.trip == trip) }

// What a storm day or a halt on the trail burned. Days at the station are planned for and spent in
// its shelter, so they say nothing about the trail's delays or what those burn.
fn stop_on_trail(day: Day, activity: Activity) -> Liters? {
  if day.entry.activity == activity and not day.evening.is_at_station() {
    day.entry.burned
  } else {
    none
  }
}

fn stops(days: [Day], activity: Activity) -> List<Liters> {
  days.filter_map(day => stop_on_trail(day, activity))
}

// The plan's figure counts as one day, so that a single odd day doesn't take over.
fn mean_burn(log: Logbook, activity: Activity, guess: Int) -> F64 {
  burns = stops(log.days, activity)
  F64(guess + burns.sum()) / F64(1 + burns.size)
}

fn days_lost(log: Logbook, activity: Activity) -> F64 { F64(stops(log.days, activity).size) }

pub fn hauls(log: Logbook, camp_liters: F64) -> List<Haul> {
  claim are_hauls_of(result, log.plan, log.days, camp_liters)

  log.days.filter_map(day => haul_on(log.plan, day, camp_liters))
}

fn haul_on(plan: Plan, day: Day, camp_liters: F64) -> Haul? {
  :drive(drive) = day.entry.activity else return none
  Haul {
    day: day.evening.day,
    trip: day.morning.trip,
    surface: drive.surface,
    km: F64(day.km_gained()),
    weighed: F64(weighed_besides_fuel(plan, day.morning.trip) + day.morning.aboard)
      + weight_picked_up(day),
    liters: max(F64(day.entry.burned) - camp_liters, 0.0),
    is_full_day: not day.evening.is_at_station() and not day.evening.is_home(),
  }
}

// A depot's fuel is only hauled for the part of the drive that came after it.
fn weight_picked_up(day: Day) -> F64 {
  F64(day.pickups().sum(pickup => pickup.liters * (pickup.km - day.evening.km)))
    / F64(day.km_gained())
}

fn planned_rates(plan: Plan) -> List<SurfaceRate> {
  Surface.all.map(surface => planned_rate(plan, surface))
}

pub fn planned_rate(plan: Plan, surface: Surface) -> SurfaceRate {
  guesses = plan.guesses

  // What a day's drive would burn if nothing were weighed.
  bare_liters = guesses.empty_liters else guesses.camp_liters
  fixed_liters_per_km = F64(bare_liters - guesses.camp_liters) / F64(guesses.drive_km)
  load_liters_per_km = F64(guesses.drive_liters - bare_liters) / F64(guesses.drive_km)

  SurfaceRate {
    fixed: fixed_liters_per_km * surface.drag,
    burn: load_liters_per_km * surface.drag / F64(weighed_at_departure(plan)),
    km_per_day: F64(guesses.drive_km) * surface.pace,
    days_logged: 0,
  }
}

// What a drive took, and what the rates that its trip started from would have said. Each is 1 for
// an ordinary day at those rates, with the full load.
data Sample { surface: Surface, actual: F64, planned: F64 }

fn fuel_sample(rate: SurfaceRate, at_departure: F64, haul: Haul) -> Sample {
  one_day = rate.hauling(rate.km_per_day, at_departure)
  planned = rate.hauling(haul.km, haul.weighed)
  Sample { surface: haul.surface, actual: haul.liters / one_day, planned: planned / one_day }
}

fn pace_sample(rate: SurfaceRate, haul: Haul) -> Sample {
  Sample { surface: haul.surface, actual: haul.km / rate.km_per_day, planned: 1.0 }
}

// Corrects each surface's rate in `start` by one trip's drives. `at_departure` is what's weighed of
// the full load.
fn learn_trip(start: [SurfaceRate], at_departure: F64, logged: [Haul]) -> List<SurfaceRate> {
  fuel = logged.map(haul => fuel_sample(start[Int(haul.surface)], at_departure, haul))

  // A day that ended early because the convoy had arrived would make it look slow.
  pace =
    logged.filter(haul => haul.is_full_day).map(haul => pace_sample(start[Int(haul.surface)], haul))

  Surface.all.map(surface => {
    (rate, thirst) = (start[Int(surface)], correction(fuel, surface))
    SurfaceRate {
      fixed: rate.fixed * thirst,
      burn: rate.burn * thirst,
      km_per_day: rate.km_per_day * correction(pace, surface),
      days_logged: logged.count(haul => haul.surface == surface),
    }
  })
}

// What to multiply a starting figure by. If those have been too hopeful on the other surfaces, this
// one probably is too, so their record is the starting point.
fn correction(samples: [Sample], surface: Surface) -> F64 {
  elsewhere = blend(1.0, samples.filter(sample => sample.surface != surface))
  blend(elsewhere, samples.filter(sample => sample.surface == surface))
}

// The ratio of actual to planned, in which `start` counts as one day.
fn blend(start: F64, samples: [Sample]) -> F64 {
  (start + samples.sum(sample => sample.actual)) / (1.0 + samples.sum(sample => sample.planned))
}
