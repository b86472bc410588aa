// Turns the log and the forecast into the lines that the charts draw.
import ../rules/forecast { Forecast }
import ../rules/logbook { Day }
import ../rules/reserve { Point }

// The fuel aboard at a place, on a day.
pub data Mark { km: Int, liters: Int, day: Int }

pub data Curves { logged: List<Mark>, projected: List<Mark>, hopeful: List<Mark> = [] }

pub fn way_out(ahead: Forecast) -> Curves {
  start = Mark { km: 0, liters: ahead.log.plan.loaded, day: 1 }
  logged = [start] + ahead.log.days[..days_out(ahead)].flat_map(marks_of_day)
  if ahead.way_out.is_empty() { return Curves { logged, projected: [] } }

  coming = ahead.way_out.flat_map(point => marks_at(point, ahead.day_after(point.minutes)))
  Curves { logged, projected: [tonight(ahead)] + coming }
}

pub fn way_home(ahead: Forecast) -> Curves {
  days = ahead.log.days[days_out(ahead)..]
  var logged = days.flat_map(marks_of_day)
  if days.first()?.morning is some(turn) {
    logged.insert(0, Mark { km: turn.km, liters: turn.aboard, day: turn.day })
  }

  Curves {
    logged,
    projected: homeward_marks(ahead, ahead.handover.way_home),
    hopeful: homeward_marks(ahead, ahead.if_all_goes_well),
  }
}

// The way home begins when the convoy turns back for the last time.
fn days_out(ahead: Forecast) -> Size {
  ahead.log.days.last_where(day => day.evening.heading == :outbound)?.evening.day else 0
}

fn tonight(ahead: Forecast) -> Mark {
  convoy = ahead.log.convoy
  Mark { km: convoy.km, liters: convoy.aboard, day: max(convoy.day, 1) }
}

fn homeward_marks(ahead: Forecast, points: [Point]) -> List<Mark> {
  points.flat_map(point => marks_at(point, ahead.homeward_day(point)))
}

fn marks_at(point: Point, day: Int) -> List<Mark> {
  arrival = Mark { km: point.km, liters: point.on_arrival, day }
  if point.pickup == 0 or point.on_arrival < 0 { return [arrival] }
  [arrival, Mark { ..arrival, liters: point.on_arrival + point.pickup }]
}

// The log doesn't say when in the day the fuel was burned, so it's spread over the distance.
fn marks_of_day(logged: Day) -> List<Mark> {
  (morning, evening, entry) = (logged.morning, logged.evening, logged.entry)
  day = evening.day
  var marks = List<Mark>(), had = morning.aboard
  for pickup in logged.pickups().sorted_by(pickup => -pickup.km) {
    gone = morning.km - pickup.km
    burned = if gone == 0 { 0 } else { min(entry.burned * gone / logged.km_gained(), had) }
    marks.push(Mark { km: pickup.km, liters: had - burned, day })
    had += pickup.liters
    marks.push(Mark { km: pickup.km, liters: had - burned, day })
  }

  marks.push(Mark { km: evening.km, liters: had - entry.burned, day })
  if entry.left_in_depot + entry.delivered > 0 {
    marks.push(Mark { km: evening.km, liters: evening.aboard, day })
  }

  marks
}
