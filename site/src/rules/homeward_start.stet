// Where a way home begins, and what the convoy has there.
import ./convoy { Trip }
import ./course { Trail, fuel_waiting }
import ./learning { weighed_besides_fuel }
import ./logbook { Logbook }
import ./reserve { Amount, Stretch, least_needed }
import ./units { Km }

// The convoy stays `stay_days` in the camp at `km`, and then drives home at the rates of `trip`.
// `besides_fuel` is what's weighed of its fleet and cargo. `aboard` is its fuel before any
// handover, and is negative if that ran out on the way there. `in_depots` is waiting in the same
// camp, so it's within reach from the start.
pub data HomewardStart {
  km: Km,
  stay_days: Amount,
  trip: Trip,
  besides_fuel: Amount,
  aboard: Int,
  in_depots: Amount,
}

pub fn HomewardStart.new(
  log: Logbook,
  km: Km,
  trip: Trip,
  aboard: Int,
  stay_days: Amount = 0,
) -> HomewardStart {
  HomewardStart {
    km,
    stay_days,
    trip,
    besides_fuel: weighed_besides_fuel(log.plan, trip),
    aboard,
    // No depot waits beyond the convoy, so there's none unless this is tonight's camp.
    in_depots: fuel_waiting(log.convoy.depots, km),
  }
}

// An outbound convoy goes home by way of the station, and a homeward one from tonight's camp.
pub fn HomewardStart.as_headed(log: Logbook, aboard: Int) -> HomewardStart {
  convoy = log.convoy
  if convoy.heading == :homeward { return HomewardStart(log, convoy.km, convoy.trip, aboard) }
  HomewardStart(log, convoy.station_km, :return_trip, aboard, stay_days: stay_left(log))
}

// A storm gets no unloading done, so only halts use up the planned stay.
fn stay_left(log: Logbook) -> Amount {
  spent = log.days.count(day => day.entry.activity == :halt and day.evening.is_at_station())
  max(log.plan.station_days - spent, 0)
}

// The convoy turns back on reaching `km`, with no stay even if that's the station.
pub fn HomewardStart.turning_at(log: Logbook, km: Km, aboard: Int) -> HomewardStart {
  trip = if km == log.convoy.station_km { Trip.return_trip } else { log.convoy.trip }
  HomewardStart(log, km, trip, aboard)
}

pub fn HomewardStart.has_depot(self) -> Bool { @in_depots > 0 }

// All the fuel that the way home starts with, once the station has had `offer`.
pub fn HomewardStart.fuel_after(self, offer: Amount) -> Int { @aboard + @in_depots - offer }

pub fn HomewardStart.course(
  self,
  trail: Trail,
  log: Logbook,
  margin_percent: Int,
) -> List<Stretch> {
  Trail { ..trail, trip: @trip, margin_percent }.homeward(@km, @stay_days, log.convoy.depots)
}

// The least that has to be aboard, for the fuel never to fall below `floor` along the course.
pub fn HomewardStart.reserve(self, course: [Stretch], floor: Amount) -> Amount? {
  least_needed(course, @besides_fuel, floor).map(needed => max(needed - @in_depots, 0))
}
