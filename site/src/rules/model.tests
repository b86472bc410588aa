// A slow, plain forecast, written from README.md, to compare with the real one on made-up
// traverses. It takes the ledger from the log, and shares none of the code that learns, prices or
// projects. The ledger's depots are compared with a plain account of their own.
import ./entry { Activity, Drive, Entry, Heading, Surface }
import ./forecast { Forecast }
import ./logbook { Day, Logbook }
import ./made_up { made_up_traverse }
import ./plan { Plan }
import ./reserve { Point }

fn daily_burn(log: Logbook, activity: Activity) -> F64 {
  guesses = log.plan.guesses
  var liters: Int = if activity == :storm { guesses.storm_liters } else { guesses.camp_liters }
  var days = 1
  for day in log.days {
    if day.entry.activity != activity or day.evening.km == log.convoy.station_km { continue }
    liters += day.entry.burned
    days += 1
  }

  F64(liters) / F64(days)
}

fn days_per_drive(log: Logbook, activity: Activity) -> F64 {
  lost =
    log.days.count(day => day.entry.activity == activity and day.evening.km < log.convoy.station_km)
  drives = log.days.count(day => day.entry.activity is :drive(_))
  F64(if activity == :storm { lost + 1 } else { lost }) / F64(drives + 10)
}

fn kilograms(plan: Plan, is_return: Bool, liters: F64) -> F64 {
  cargo = if is_return { plan.home_cargo_tonnes } else { plan.station_cargo_tonnes }
  F64((plan.dry_tonnes + cargo) * 1000) + 0.8 * max(liters, 0.0)
}

fn has_been_to_the_station(days: [Day]) -> Bool {
  days.any(day => day.evening.km == day.evening.station_km)
}

// The plan's hauling on firm snow for the kilometers that the day gained, added up one at a time.
fn planned_for(plan: Plan, is_return: Bool, day: Day) -> F64 {
  var total = 0.0, km: Int = day.morning.km
  while km != day.evening.km {
    var aboard: Int = day.morning.aboard
    for i, depot in day.morning.depots {
      if depot.km >= km { aboard += day.evening.depots[i].recovered - depot.recovered }
    }

    total += planned_hauling(plan, kilograms(plan, is_return, F64(aboard)))
    km += if km < day.evening.km { 1 } else { -1 }
  }

  total
}

// `thirst` is the burn as a multiple of what the plan says for firm snow.
data Snow { thirst: F64, day_km: F64 }

// What the plan says a kilometer of firm snow takes.
fn planned_hauling(plan: Plan, weight: F64) -> F64 {
  guesses = plan.guesses
  full = F64(guesses.drive_liters - guesses.camp_liters) / F64(guesses.drive_km)
  full_weight = kilograms(plan, false, F64(plan.loaded))
  empty_liters = guesses.empty_liters else return full * weight / full_weight
  empty = F64(empty_liters - guesses.camp_liters) / F64(guesses.drive_km)
  empty_weight = F64(plan.dry_tonnes * 1000)
  empty + (full - empty) * (weight - empty_weight) / (full_weight - empty_weight)
}

// What some drives took, in the full-load days of `start`: of fuel, of hauling, of distance and of
// time.
data Record { fuel: F64 = 0.0, hauling: F64 = 0.0, distance: F64 = 0.0, time: F64 = 0.0 }

fn record(log: Logbook, start: [Snow], is_return: Bool, includes: fn(Surface) -> Bool) -> Record {
  plan = log.plan
  camp = daily_burn(log, :halt)
  full_km = F64(plan.guesses.drive_liters - plan.guesses.camp_liters) / F64(plan.guesses.drive_km)
  var total = Record {}
  for i, day in log.days {
    :drive(drive) = day.entry.activity else continue
    if not includes(drive.surface) or has_been_to_the_station(log.days[..i]) != is_return {
      continue
    }

    snow = start[Int(drive.surface)]
    total.fuel += max(F64(day.entry.burned) - camp, 0.0) / (full_km * snow.day_km * snow.thirst)
    total.hauling += planned_for(plan, is_return, day) / (full_km * snow.day_km)
    if 0 < day.evening.km < day.evening.station_km {
      total.distance += F64((day.evening.km - day.morning.km).abs()) / snow.day_km
      total.time += 1.0
    }
  }

  total
}

fn snows_on(log: Logbook, is_return: Bool) -> List<Snow> {
  start = if is_return {
    snows_on(log, false)
  } else {
    Surface.all.map(it => Snow {
      thirst: it.drag,
      day_km: F64(log.plan.guesses.drive_km) * it.pace,
    })
  }

  Surface.all.map(surface => {
    here = record(log, start, is_return, other => other == surface)
    elsewhere = record(log, start, is_return, other => other != surface)
    thirst = ((1.0 + elsewhere.fuel) / (1.0 + elsewhere.hauling) + here.fuel) / (1.0 + here.hauling)
    pace = ((1.0 + elsewhere.distance) / (1.0 + elsewhere.time) + here.distance) / (1.0 + here.time)
    Snow { thirst: start[Int(surface)].thirst * thirst, day_km: start[Int(surface)].day_km * pace }
  })
}

fn surface_between(log: Logbook, a: Int, b: Int) -> Surface {
  for day in reverse log.days {
    :drive(drive) = day.entry.activity else continue
    (from, to) = (day.morning.km, day.evening.km)
    if [a, b].all(km => from <= km <= to or to <= km <= from) { return drive.surface }
  }

  var end = 0
  for leg in log.plan.route {
    end += leg.km
    if end >= max(a, b) { return leg.surface }
  }

  panic("that's off the route")
}

fn waiting(log: Logbook, km: Int) -> Int {
  log.convoy.depots
    .filter(depot => depot.is_waiting() and depot.km == km)
    .sum(depot => depot.left - depot.recovered)
}

data Cache { km: Int, liters: Int, is_waiting: Bool }

// What has become of the depot that was laid on the first of these days.
fn cache_after(days: [Day]) -> Cache {
  laid = days[0].evening
  var cache = Cache {
    km: laid.km,
    liters: days[0].entry.left_in_depot,
    is_waiting: laid.heading == :outbound,
  }

  for day in days[1..] {
    cache.liters -= day.entry.withdrawals.filter(it => it.laid_on == laid.day).sum(it => it.liters)
    :drive(drive) = day.entry.activity else continue
    (from, to) = (day.morning.km, day.evening.km)
    if not (from <= cache.km <= to or to <= cache.km <= from) { continue }
    if drive.heading == :outbound {
      cache.is_waiting = true
    } else if cache.is_waiting {
      short = day.entry.short_pickups.first_where(pickup => pickup.laid_on == laid.day)
      return Cache {
        ..cache,
        liters: cache.liters - (short?.recovered else cache.liters),
        is_waiting: false,
      }
    }
  }

  cache
}

data Stop { km: Int, days: F64, aboard: F64 }

// Drives a kilometer at a time. The convoy is weighed again at each stop.
fn travel(log: Logbook, start: Stop, heading: Heading, margin: F64) -> List<Stop> {
  (step, end) = if heading == :outbound { (1, log.convoy.station_km) } else { (-1, 0) }
  (halts, storms) = (days_per_drive(log, :halt), days_per_drive(log, :storm))
  living = (1.0 + halts) * daily_burn(log, :halt) + storms * daily_burn(log, :storm)
  is_return = has_been_to_the_station(log.days) or start.km == log.convoy.station_km
  snows = snows_on(log, is_return)

  var stops = List<Stop>(), at = start
  while at.km != end {
    if heading == :homeward and at.km != start.km { at.aboard += F64(waiting(log, at.km)) }
    weight = kilograms(log.plan, is_return, at.aboard)
    surface = surface_between(log, at.km, at.km + step)
    rate = snows[Int(surface)]
    var driven = 0.0
    loop {
      at.km += step
      at.days += (1.0 + halts + storms) / rate.day_km
      at.aboard -= (rate.thirst * planned_hauling(log.plan, weight) + living / rate.day_km)
        * (1.0 + margin)
      driven += 1.0
      if at.km == end or driven >= rate.day_km.round() { break }
      if surface_between(log, at.km, at.km + step) != surface { break }
      if heading == :homeward and waiting(log, at.km) > 0 { break }
    }

    stops.push(at)
  }

  stops
}

// A way home that begins in tonight's camp has that camp's depots from the start.
fn turning_at(log: Logbook, km: Int, aboard: Int) -> Stop {
  at_hand = if km == log.convoy.km { waiting(log, km) } else { 0 }
  Stop { km, days: 0.0, aboard: F64(aboard + at_hand) }
}

fn way_home(log: Logbook, kept: Int, margin: F64) -> List<Stop> {
  convoy = log.convoy
  var start =
    turning_at(log, if convoy.heading == :outbound { convoy.station_km } else { convoy.km }, kept)
  if convoy.heading == :outbound {
    halts =
      log.days.count(day => day.entry.activity == :halt and day.evening.km == convoy.station_km)
    start.days = F64(max(log.plan.station_days - halts, 0))
    start.aboard -= start.days * daily_burn(log, :halt) * (1.0 + margin)
  }

  [start] + travel(log, start, :homeward, margin)
}

// The forecast rounds each stretch, by under 2 L at these weights, and by half a minute.
const rounding_liters = 2.0

fn expect_alike(points: [Point], stops: [Stop]) {
  expect points.map(point => Int(point.km)) == stops.map(stop => stop.km)
  for i, point in points {
    expect (F64(point.on_arrival) - stops[i].aboard).abs() <= rounding_liters * F64(i + 1)
    expect (F64(point.minutes) - stops[i].days * 1440.0).abs() <= 0.501 * F64(i + 1)
  }
}

test "each evening's forecast agrees with the plain one" (seed: u32) {
  set_time_limit(120s)

  for ahead in made_up_traverse(seed) {
    (log, convoy, handover) = (ahead.log, ahead.log.convoy, ahead.handover)
    tonight = Stop { km: convoy.km, days: 0.0, aboard: F64(convoy.aboard) }
    expect_alike(
      ahead.way_out,
      if convoy.heading == :outbound { travel(log, tonight, :outbound, 0.0) } else { [] },
    )

    floor = daily_burn(log, :storm) * F64(log.plan.storm_days_in_hand)
    expect (F64(handover.floor) - floor).abs() <= 0.501

    kept = (ahead.way_out.last()?.on_arrival else convoy.aboard) - handover.offer
    shown = handover.way_home.size
    expect_alike(
      handover.way_home,
      way_home(log, kept, F64(log.plan.margin_percent) / 100.0)[..shown],
    )
    expect_alike(ahead.if_all_goes_well, way_home(log, kept, 0.0)[..shown])
    last = handover.way_home[shown - 1]
    expect last.km == 0 or (shown > 1 and last.on_arrival < 0 and waiting(log, last.km) > 0)
  }
}

test "each evening, every depot holds what the camps and entries since it was laid say" (
  seed: u32,
) {
  set_time_limit(120s)

  for ahead in made_up_traverse(seed) {
    days = ahead.log.days
    laid = days.filter(day => day.entry.left_in_depot > 0)
    expect ahead.log.convoy.depots.map(depot => {
      Cache { km: depot.km, liters: depot.remaining(), is_waiting: depot.is_waiting() }
    }) == laid.map(day => cache_after(days[day.morning.day..]))
  }
}

test "turning back where it's advised keeps the reserve, and no later camp does" (seed: u32) {
  set_time_limit(120s)

  for ahead in made_up_traverse(seed) {
    log = ahead.log
    if ahead.way_out.is_empty() { continue }
    advised = ahead.last_safe_km() else -1
    camps =
      [(log.convoy.km, Int(log.convoy.aboard))] + ahead.way_out.map(it => (it.km, it.on_arrival))

    // Swapping cargo can make the station do when an earlier camp doesn't.
    first_too_far = camps.first_where(((km, _)) => km > advised)?.0
    has_cargo_to_swap = log.plan.station_cargo_tonnes > log.plan.home_cargo_tonnes
      and not has_been_to_the_station(log.days)
    for (km, aboard) in camps {
      camp = turning_at(log, km, aboard)
      stops = [camp] + travel(log, camp, :homeward, F64(log.plan.margin_percent) / 100.0)
      (floor, rounding) = (F64(ahead.handover.floor), rounding_liters * F64(stops.size))
      if km <= advised {
        expect stops.all(stop => stop.aboard >= floor - rounding)
      } else if km < log.convoy.station_km or km == first_too_far or not has_cargo_to_swap {
        expect stops.any(stop => stop.aboard < floor + rounding)
      }
    }
  }
}

test "fuel that's moved into a depot in camp gets the convoy home from there just as well" (
  seed: u32,
) {
  set_time_limit(120s)

  for ahead in made_up_traverse(seed) {
    (log, convoy) = (ahead.log, ahead.log.convoy)
    entry = log.days.last()?.entry else continue
    if convoy.heading == :homeward { continue }

    for moved in [convoy.aboard / 2, convoy.aboard] {
      left_in_depot = entry.left_in_depot + moved
      other = Forecast.of(log.with_entry(convoy.day, Entry { ..entry, left_in_depot }))
      expect (other.last_safe_km() is none) == (ahead.last_safe_km() is none)
      if convoy.is_at_station() {
        expect other.outlook() == ahead.outlook()
        expect other.handover.offer == min(ahead.handover.offer, convoy.aboard - moved)
      }
    }
  }
}

test "what the odometer reads changes no forecast, so long as the camps are the same" (seed: u32) {
  set_time_limit(120s)

  ahead = made_up_traverse(seed).last() else panic("there's the plan's forecast")
  long_way = ahead.log.days.map(day => {
    :drive(drive) = day.entry.activity else return day.entry
    is_at_an_end = day.evening.is_at_station() or day.evening.is_home()
    camp_km = if is_at_an_end and drive.camp_km is none { none } else { some(day.evening.km) }
    Entry { ..day.entry, activity: :drive(Drive { ..drive, km: 500, camp_km }) }
  })

  other = Forecast.of(Logbook.of(ahead.log.plan, long_way))
  expect (other.way_out, other.handover) == (ahead.way_out, ahead.handover)
  expect other.trail.rates == ahead.trail.rates
}

test "no drive of the return changes what the way out has learned" (seed: u32) {
  set_time_limit(120s)

  evenings = made_up_traverse(seed)
  for i, day in evenings[evenings.size - 1].log.days {
    if day.entry.drive() is none or not has_been_to_the_station(evenings[i].log.days) { continue }
    expect evenings[i + 1].trail.rates.way_out == evenings[i].trail.rates.way_out
  }
}

test "until the return has a drive, more cargo for home never raises the offer" (
  seed: u32,
  extra: u8,
) {
  set_time_limit(120s)

  for ahead in made_up_traverse(seed) {
    (plan, days) = (ahead.log.plan, ahead.log.days)
    if days.last()?.entry.drive() is not none and has_been_to_the_station(days[..days.size - 1]) {
      break
    }

    heavier = Plan { ..plan, home_cargo_tonnes: plan.home_cargo_tonnes + extra }
    expect Forecast.of(Logbook.of(heavier, ahead.log.entries())).handover.offer
      <= ahead.handover.offer
  }
}
