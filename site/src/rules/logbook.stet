// A plan and its evenings' entries. Only those are saved, and the ledger is worked out from them,
// so a correction to one day carries through all the days after it.
import json { Json }
import ./convoy { Convoy, Refusal }
import ./entry { Entry }
import ./plan { Plan }
import ./units { Km }

part proofs/logbook

pub type Day {
  pub readonly entry: Entry,
  pub readonly morning: Convoy,
  pub readonly evening: Convoy,
}
  claim @morning.after(@entry) returns _ and @morning.after(@entry) == @evening

// How far the day moved the camp along the route, which leaves out any detours.
pub fn Day.km_gained(self) -> Int { (@evening.km - @morning.km).abs() }

pub data Pickup { km: Km, liters: Int }

// What the day got from each depot that it dug up or took fuel from.
pub fn Day.pickups(self) -> List<Pickup> {
  // They account for all the fuel that came aboard.
  claim @morning.aboard + result.sum(pickup => pickup.liters)
    == @entry.burned + @entry.left_in_depot + @entry.delivered + @evening.aboard

  var pickups = List<Pickup>()
  for i, depot in @morning.depots {
    invariant pickups.sum(pickup => pickup.liters)
      == @morning.depots[..i].sum(it => it.remaining())
        - @evening.depots[..i].sum(it => it.remaining())

    liters = @evening.depots[i].recovered - depot.recovered
    if liters > 0 or @morning.reaches(depot, @entry.activity) {
      pickups.push(Pickup { km: depot.km, liters })
    }
  }

  pickups
}

// The first day that couldn't have happened, and why.
pub data Conflict { day: Int, refusal: Refusal }

pub type Logbook {
  pub readonly plan: Plan,
  pub readonly days: List<Day>,
  pub readonly convoy: Convoy,
}
  // The ledger's totals are those of the plan and the entries.
  claim @convoy.loaded == @plan.loaded and @convoy.day == @days.size
  claim @convoy.burned == @days.sum(day => day.entry.burned)
  claim @convoy.delivered == @days.sum(day => day.entry.delivered)
  claim @convoy.station_km == @plan.route.sum(leg => leg.km)
  // The ledger is what the entries make of the loaded convoy, one day after another.
  claim every i, day in @days { day.morning == convoy_after(@plan, @days, i) }
  claim @convoy == convoy_after(@plan, @days, @days.size)
  // The return begins after the day that first reaches the station.
  claim (@convoy.trip == :return_trip) == @days.any(day => day.evening.km == @convoy.station_km)
  // Whatever the plan and the other days say, a day that gives its position ends there.
  claim every day in @days {
    if day.entry.drive()?.camp_km is some(camp) { day.evening.km == camp }
  }

spec fn convoy_after(plan: Plan, days: [Day], count: Int) -> Convoy {
  require 0 <= count <= days.size

  if count == 0 { Convoy(plan.station_km(), plan.loaded) } else { days[count - 1].evening }
}

pub fn Logbook.new(take plan: Plan) -> Logbook {
  convoy = Convoy(plan.station_km(), plan.loaded)
  Logbook { plan, days: [], convoy }
}

pub fn Logbook.of(plan: Plan, entries: [Entry]) -> Logbook fails Conflict {
  claim if succeeds { result.plan == plan and result.entries() == entries }

  var log = Logbook(plan)
  for entry in entries { log.add(entry) }
  log
}

pub fn Logbook.entries(self) -> List<Entry> { @days.map(day => day.entry) }

fn Logbook.add(edit self, entry: Entry) {
  evening = @convoy.after(entry) catch refusal { fail Conflict { day: @days.size + 1, refusal } }
  @days.push(Day { entry, morning: @convoy, evening })
  @convoy = evening
}

// The log with `entry` for the given day, which is one that's logged already or else the next.
pub fn Logbook.with_entry(self, day: Int, entry: Entry) -> Logbook fails Conflict {
  require 1 <= day <= @days.size + 1

  // It changes that day's entry and no other.
  claim if succeeds {
    result.plan == @plan
      and result.entries() == @entries()[..day - 1] + [entry] + @entries()[min(day, @days.size)..]
  }

  var entries = @entries()
  if day > entries.size { entries.push(entry) } else { entries[day - 1] = entry }
  Logbook.of(@plan, entries)
}

// The log as it stood on an earlier evening.
pub fn Logbook.through(self, day: Size) -> Logbook {
  claim result.plan == @plan and result.entries() == @entries()[..min(day, @days.size)]

  Logbook.of(@plan, @entries()[..min(day, @days.size)]) catch _ {
    panic("these days were accepted before")
  }
}

pub data SavedLog { plan: Plan, entries: List<Entry> }
SavedLog is Json

// Reading a log replays it, so one that was edited by hand can't break the ledger.
pub Logbook is StandIn {
  fn stand_in(self) -> SavedLog { SavedLog { plan: @plan, entries: @entries() } }

  fn from_stand_in(take saved: SavedLog) -> Logbook? {
    Logbook.of(saved.plan, saved.entries) catch _ { return none }
  }
}
