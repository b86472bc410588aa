// How quantities, dates and places are written on the page.
import locale
import ./rules/convoy { Refusal }
import ./rules/entry { Activity }
import ./rules/logbook { Conflict }
import ./rules/plan { Plan }

// A no-break space keeps each number on the same line as its unit.
pub fn liters(amount: Int) -> Text { "{amount.with_commas()}\u{a0}L" }
pub fn kilometers(km: Int) -> Text { "{km.with_commas()}\u{a0}km" }
pub fn days(count: Int) -> Text { count.with_noun("day", "days") }

pub fn date(plan: Plan, day: Int) -> Text { locale.date(plan.date_of(day), :month_and_day) }

pub fn place(plan: Plan, km: Int) -> Text {
  plan.waypoints().first_where(waypoint => waypoint.km == km)?.name else "km {km.with_commas()}"
}

pub fn describe(activity: Activity) -> Text {
  match activity {
    :drive(drive) if drive.heading == :homeward => "{drive.surface.label}, homeward"
    :drive(drive) => drive.surface.label
    :storm => "Storm"
    :halt => "Halt"
  }
}

pub const lengthen_the_plan = "If the route is really longer, lengthen the plan."

// A change can be refused because of another day than the one that's being written.
pub fn explain(conflict: Conflict, writing_day: Int? = none) -> Text {
  why = reason(conflict.refusal)
  if conflict.day == writing_day {
    why
  } else {
    "That would make day {conflict.day} impossible. {why}"
  }
}

fn reason(refusal: Refusal) -> Text {
  match refusal {
    :already_home => "The convoy is already home."
    :already_at_station => "The convoy is already at the station. {lengthen_the_plan}"
    :still_at_base => "The convoy hasn't left the base."
    :camp_past_station(km) =>
      "A camp at km {km.with_commas()} is past the station. {lengthen_the_plan}"
    :camp_not_ahead(morning) => "The camp has to be beyond the morning's, at km {morning.with_commas()}, in the day's direction."
    :not_at_station => "Fuel can only be handed over at the station."
    :not_enough_fuel(available) => "The convoy has only {liters(available)} within reach."
    :depot_not_reached(laid_on) => "The depot from day {laid_on} isn't reached on that day."
    :depot_not_in_camp(laid_on) =>
      "Fuel can only be taken from day {laid_on}'s depot on a storm day or a halt in its camp."
    :more_than_depot_holds(depot) =>
      "The depot from day {depot.laid_on} holds only {liters(depot.remaining())}."
  }
}
