// Says what an entry would do, before it's logged.
import ../rules/entry { Entry }
import ../rules/forecast { Forecast }
import ../rules/hints { depot_out_of_range, expected_burn }
import ../rules/logbook { Day, Logbook }
import ../rules/plan { Plan }
import ../sentences { warning }
import ../words { explain, kilometers, lengthen_the_plan, liters, place }

type Tone = plain | caution | refusal
data Remark { text: Text, tone: Tone = :plain }

pub view Preview(log: Logbook, day: Int, entry: Entry?, mistake: Text?) {
  <div class="preview" id="preview-{day}" tabindex="-1" role="status">
    if mistake is some(why) {
      <p data-tone={Tone.refusal}>{why}</p>
    } else if entry is some(filled) {
      for i, remark in remarks(log, day, filled) key i {
        <p data-tone={remark.tone}>{remark.text}</p>
      }
    } else {
      <p class="muted">"Fill in the day to see what it does to the forecast."</p>
    }
  </div>
}

fn remarks(log: Logbook, day: Int, entry: Entry) -> List<Remark> {
  changed = log.with_entry(day, entry) catch conflict {
    return [Remark { text: explain(conflict, day), tone: :refusal }]
  }

  written = changed.days[day - 1]
  ahead = Forecast.of(changed)
  camp = "The day ends at {place(log.plan, written.evening.km)} with {liters(written.evening.aboard)} aboard."
  facts = [some(camp), offer_change(Forecast.of(log), ahead)]
  cautions = [
    odd_burn(log.through(day - 1), entry),
    ran_dry(log.plan, written),
    overshoot(written),
    far_camp(written),
    dropped(written),
    warning(ahead),
  ]

  facts.filter_map(text => Remark { text: try text })
    + cautions.filter_map(text => Remark { text: try text, tone: :caution })
}

fn offer_change(before: Forecast, after: Forecast) -> Text? {
  (was, now) = (before.for_station(), after.for_station())
  if was == now { return none }
  subject = if after.log.convoy.delivered == 0 { "The offer" } else { "The station's total" }
  verb = if now > was { "rises" } else { "falls" }
  "{subject} {verb} by {liters((now - was).abs())}, to {liters(now)}."
}

// A slipped digit would otherwise be learned from.
fn odd_burn(before: Logbook, entry: Entry) -> Text? {
  expected = expected_burn(before, entry.activity)
  if entry.burned > expected * 2 {
    return "That's over twice the expected burn. Check the figures."
  }

  if entry.burned * 2 < expected {
    return "That's under half the expected burn. Check the figures."
  }

  none
}

// This isn't refused, since the fuel may have been drawn after the depot was dug up.
fn ran_dry(plan: Plan, day: Day) -> Text? {
  km = try depot_out_of_range(day)
  "At that rate, the fuel ran out before the depot at {place(plan, km)}. Check the figures."
}

// A position that's short of the route's end has already accounted for the distance.
fn overshoot(day: Day) -> Text? {
  :drive(drive) = day.entry.activity else return none
  extra = drive.km - day.km_gained()
  if extra <= 0 { return none }
  detours = "That's {kilometers(extra)} more than the route has left, which will count as detours."
  if day.evening.is_at_station() { return "{detours} {lengthen_the_plan}" }
  if day.evening.is_home() { detours } else { none }
}

// An odometer may read this much short of a day's gain before the position is doubted.
const odometer_slack_km = 20

fn far_camp(day: Day) -> Text? {
  extra = day.km_gained() - (try day.entry.drive()).km
  if extra <= odometer_slack_km { return none }
  "That camp is {kilometers(extra)} farther than the distance driven. Check the position."
}

fn dropped(day: Day) -> Text? {
  if day.entry.left_in_depot == 0 or day.evening.heading == :outbound { return none }
  "Fuel that's left on the way home won't be picked up again, unless the convoy drives back out to it."
}
