// How quantities, dates and places are written on the page.
import locale
import ./rules/plan { Plan }

// A no-break space keeps each number on the same line as its unit.
pub fn liters(amount: Int) -> Text { "{amount.with_commas()}\u{a0}L" }
pub fn kilometers(km: Int) -> Text { "{km.with_commas()}\u{a0}km" }
pub fn days(count: Int) -> Text { count.with_noun("day", "days") }

pub fn date(plan: Plan, day: Int) -> Text { locale.date(plan.date_of(day), :month_and_day) }

pub fn place(plan: Plan, km: Int) -> Text {
  plan.waypoints().first_where(waypoint => waypoint.km == km)?.name else "km {km.with_commas()}"
}
