// What the leader might want to know while filling in a day's entry.
import ./course { ground, rounded }
import ./entry { Activity, Entry, Heading, Surface }
import ./forecast { Forecast, handover_against_offer }
import ./learning { learn, weighed_besides_fuel }
import ./logbook { Day, Logbook, last_handover_changes_nothing_else }
import ./units { Km, Liters }

// In each of these, `before` is the log up to the previous evening.
pub fn surface_ahead(before: Logbook, heading: Heading) -> Surface {
  convoy = before.convoy
  next_km = if heading == :outbound { convoy.km } else { convoy.km - 1 }
  ground(before)[next_km.clamp(0, convoy.station_km - 1)]
}

pub fn expected_burn(before: Logbook, activity: Activity) -> Int {
  rates = learn(before)
  trip = before.convoy.trip
  weighed = weighed_besides_fuel(before.plan, trip) + before.convoy.aboard

  rounded(match activity {
    :drive(drive) => {
      rate = rates.on(trip, drive.surface)
      rates.camp_liters + rate.fixed * F64(drive.km) + rate.burn * F64(drive.km * weighed)
    }
    :storm => rates.storm_liters
    :halt => rates.camp_liters
  })
}

// The place of the first depot that the day hadn't the fuel to reach, if it burned evenly along the
// route.
pub fn depot_out_of_range(day: Day) -> Km? {
  var had: Int = day.morning.aboard
  for pickup in day.pickups().sorted_by(pickup => -pickup.km) {
    if day.entry.burned * (day.morning.km - pickup.km) > had * day.km_gained() { return pickup.km }
    had += pickup.liters
  }

  none
}

pub fn forecast_after(before: Logbook, entry: Entry) -> Forecast? {
  claim if result is some(after) {
    after.log.plan == before.plan and after.log.entries() == before.entries() + [entry]
  }

  Forecast.of(before.with_entry(before.days.size + 1, entry) catch _ { return none })
}

// What could be handed over on the day of this entry, whatever the entry says was.
pub fn offer_on_the_day(before: Logbook, entry: Entry) -> Int? {
  forecast_after(before, Entry { ..entry, delivered: 0 })?.handover.offer
}

spec fn has_its_reserve(ahead: Forecast) -> Bool {
  ahead.handover.reserve is some(needed) and ahead.log.convoy.aboard >= needed
}

// Logging a handover of up to the day's offer leaves the reserve whole, whatever else the entry
// says. One liter more eats into it.
pub proof fn the_days_offer_is_what_can_be_spared(before: Logbook, entry: Entry) {
  require entry.delivered > 0

  claim if offer_on_the_day(before, entry) returns some(offer)
      and forecast_after(before, entry) returns some(after) {
    has_its_reserve(after) == (entry.delivered <= offer)
  }

  day = before.days.size + 1
  if offer_on_the_day(before, entry) returns some(_)
      and forecast_after(before, entry) returns some(_) {
    with_it = before.with_entry(day, entry)
    without = before.with_entry(day, Entry { ..entry, delivered: 0 })
    last_handover_changes_nothing_else(with_it, without, before.entries(), entry)
    prove with_it.days[day - 1].entry == entry
    prove with_it.days[day - 1].evening.is_at_station()
    handover_against_offer(with_it, without, entry.delivered)
  }
}

// How much of the entry's handover would come out of the reserve. An impossible day takes nothing.
pub fn taken_from_reserve(before: Logbook, entry: Entry) -> Liters {
  claim if forecast_after(before, entry) is some(after) {
    (result == 0) == (entry.delivered == 0 or has_its_reserve(after))
  }

  if entry.delivered == 0 or forecast_after(before, entry) is none { return 0 }
  offer = offer_on_the_day(before, entry) else panic("the day is possible without its handover")
  proof the_days_offer_is_what_can_be_spared(before, entry)
  max(entry.delivered - offer, 0)
}

// Leaving `liters` in tonight's camp would add `gain` to the offer.
pub data DepotIdea { liters: Liters, gain: Int }

pub fn depot_idea(before: Logbook, entry: Entry) -> DepotIdea? {
  // Taking the advice never leaves the convoy short.
  claim if result is some(idea) {
    forecast_after(before, Entry { ..entry, left_in_depot: idea.liters })?.outlook() == :sound
  }

  without = try forecast_after(before, Entry { ..entry, left_in_depot: 0 })
  liters = try Liters.of(without.worth_leaving())
  with_depot = try forecast_after(before, Entry { ..entry, left_in_depot: liters })
  gain = with_depot.handover.offer - without.handover.offer
  if gain > 0 { DepotIdea { liters, gain } } else { none }
}
