// The three answers that the leader wants each evening, and a warning if the fuel won't do.
import ../rules/forecast { Forecast }
import ../words { date, days, kilometers, liters, place }

data Figure { label: Text, value: Text, detail: Text }

pub view Figures(ahead: Forecast, on.plan) {
  <dl class="figures">
    <Tile id="arrival" figure={arrival(ahead)}/>
    <Tile id="offer" figure={offer(ahead)}>
      if ahead.handover.offer > 0 and ahead.log.plan.guesses.empty_liters is none {
        <dd class="note">
          "This takes hauling to be in proportion to weight, so it may be too high. "
          <button class="link" on.click={on.plan()}>
            "Give the plan a figure for empty sleds"
          </button>
        </dd>
      }
    </Tile>
    <Tile id="tightest" figure={tightest(ahead)} class.short={warning(ahead) is not none}/>
  </dl>
}

view Tile(figure: Figure, children: view(), ...div) {
  <div class="panel" ...>
    <dt>{figure.label}</dt>
    <dd class="value">{figure.value}</dd>
    <dd>{figure.detail}</dd>
    children()
  </div>
}

fn arrival(ahead: Forecast) -> Figure {
  (plan, convoy) = (ahead.log.plan, ahead.log.convoy)
  label = "Arrival at {plan.station()}"
  home = homecoming(ahead)
  day = ahead.arrival_day() else return Figure { label, value: "Turned back", detail: home }
  if ahead.way_out.is_empty() {
    return Figure { label: "Arrived at {plan.station()}", value: date(plan, day), detail: home }
  }

  distance = kilometers(convoy.station_km - convoy.km)
  if ahead.outlook() is :dry_outbound(_) {
    return Figure { label, value: "Out of range", detail: "{distance} to go." }
  }

  detail = "{distance} and {days(day - convoy.day)} to go, allowing for storms. {home}"
  Figure { label, value: date(plan, day), detail }
}

pub fn homecoming(ahead: Forecast) -> Text {
  day = ahead.home_day() else return "There isn't the fuel to get home."
  "Home {if ahead.log.convoy.is_home() { "on" } else { "about" }} {date(ahead.log.plan, day)}."
}

fn offer(ahead: Forecast) -> Figure {
  (convoy, handover) = (ahead.log.convoy, ahead.handover)
  request = against_request(convoy.delivered + handover.offer, ahead.log.plan.requested)
  if convoy.heading == :homeward {
    return Figure { label: "Handed over", value: liters(convoy.delivered), detail: request }
  }

  so_far = if convoy.delivered > 0 { "{liters(convoy.delivered)} delivered so far. " } else { "" }
  reserve = handover.reserve.map(needed => "The return reserve is {liters(needed)}.")
    else "No load would cover the return."

  Figure {
    label: if convoy.delivered > 0 { "Can still hand over" } else { "Can hand over" },
    value: liters(handover.offer),
    detail: "{so_far}{request} {reserve}",
  }
}

fn against_request(total: Int, requested: Int) -> Text {
  if requested == 0 { return "" }
  if total == requested { return "The total is just what was asked for." }
  side = if total > requested { "above" } else { "short of" }
  "The total is {liters((total - requested).abs())} {side} the request."
}

fn tightest(ahead: Forecast) -> Figure {
  (plan, convoy) = (ahead.log.plan, ahead.log.convoy)
  if convoy.is_home() {
    detail = "The traverse took {days(convoy.day)}."
    return Figure { label: "Came home with", value: liters(convoy.aboard), detail }
  }

  label = "Tightest point going home"
  point = ahead.handover.tightest
  depot = if point.pickup > 0 { "the depot at " } else { "" }
  moment = if point.km == ahead.handover.start.km {
    "Before leaving "
  } else {
    "On reaching {depot}"
  }

  when = "{moment}{place(plan, point.km)}, about {date(plan, ahead.homeward_day(point))}."
  if point.on_arrival < 0 {
    detail = if ahead.handover.is_stranded_before_tightest() {
      "{when} That's even if every depot is reached."
    } else {
      when
    }

    return Figure { label, value: "{liters(-point.on_arrival)} short", detail }
  }

  Figure {
    label,
    value: liters(point.on_arrival),
    detail: "{when} {endurance(ahead, point.on_arrival)}",
  }
}

fn endurance(ahead: Forecast, aboard: Int) -> Text {
  storm_liters = ahead.trail.rates.storm_liters
  if storm_liters == 0.0 { return "" }
  "That's {(F64(aboard) / storm_liters).to_fixed(1)} storm days."
}

pub fn warning(ahead: Forecast) -> Text? {
  (plan, handover) = (ahead.log.plan, ahead.handover)
  trouble = match ahead.outlook() {
    :finished | :sound => return none
    :thin => "The way home dips {liters(handover.floor - handover.tightest.on_arrival)} into the fuel that's kept for storms."
    :dry_homeward(km) => "The fuel runs out on the way home, by {place(plan, km)}."
    :dry_outbound(km) => "The fuel runs out on the way out, by {place(plan, km)}."
  }

  if ahead.way_out.is_empty() { trouble } else { "{trouble} {advice(ahead)}" }
}

fn advice(ahead: Forecast) -> Text {
  if ahead.log.convoy.km == 0 { return "Load more fuel before setting out." }
  km = ahead.last_safe_km() else return "Even turning back now would eat into the reserve."
  if km == ahead.log.convoy.km { return "To keep the reserve, turn back from this camp." }
  "To keep the reserve, turn back by {place(ahead.log.plan, km)}."
}
