// Sentences that more than one view shows. All of them also go out in the evening report, so a
// change here changes the radio message.
import ./rules/forecast { Forecast }
import ./rules/logbook { Logbook }
import ./words { date, liters, place }

pub fn position(log: Logbook) -> Text {
  (plan, convoy) = (log.plan, log.convoy)
  if convoy.day == 0 { return "Leaving {plan.base} on {date(plan, 1)}" }
  camp = "Day {convoy.day}, {date(plan, convoy.day)}: at {place(plan, convoy.km)}"
  if convoy.is_home() or convoy.is_at_station() { camp } else { "{camp}, {convoy.heading.name}" }
}

pub fn homecoming(ahead: Forecast) -> Text {
  day = ahead.home_day() else return "There isn't the fuel to get home."
  "Home {if ahead.log.convoy.is_home() { "on" } else { "about" }} {date(ahead.log.plan, day)}."
}

pub fn warning(ahead: Forecast) -> Text? {
  (plan, handover) = (ahead.log.plan, ahead.handover)
  trouble = match ahead.outlook() {
    :finished | :sound => return none
    :thin => "The way home dips {liters(handover.floor - handover.tightest.on_arrival)} into the fuel that's kept for storms."
    :dry_homeward(km) => "The fuel runs out on the way home, by {place(plan, km)}."
    :dry_outbound(km) => "The fuel runs out on the way out, by {place(plan, km)}."
  }

  if ahead.way_out.is_empty() { trouble } else { "{trouble} {advice(ahead)}" }
}

fn advice(ahead: Forecast) -> Text {
  if ahead.log.convoy.km == 0 { return "Load more fuel before setting out." }
  km = ahead.last_safe_km() else return "Even turning back now would eat into the reserve."
  if km == ahead.log.convoy.km { return "To keep the reserve, turn back from this camp." }
  "To keep the reserve, turn back by {place(ahead.log.plan, km)}."
}
