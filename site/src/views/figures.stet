// The three answers that the leader wants each evening.
import ../rules/forecast { Forecast }
import ../sentences { homecoming, warning }
import ../words { date, days, kilometers, liters, place }

data Figure { label: Text, value: Text, detail: Text }

pub view Figures(ahead: Forecast, on.plan) {
  <dl class="figures">
    <Tile id="arrival" figure={arrival(ahead)}/>
    <Tile id="offer" figure={offer(ahead)}>
      if ahead.handover.offer > 0 and ahead.log.plan.guesses.empty_liters is none {
        <dd class="note">
          "This takes hauling to be in proportion to weight, so it may be too high. "
          <button class="link" on.click={on.plan()}>
            "Give the plan a figure for empty sleds"
          </button>
        </dd>
      }
    </Tile>
    <Tile id="tightest" figure={tightest(ahead)} class.short={warning(ahead) is not none}/>
  </dl>
}

view Tile(figure: Figure, children: view(), ...div) {
  <div class="panel" ...>
    <dt>{figure.label}</dt>
    <dd class="value">{figure.value}</dd>
    <dd>{figure.detail}</dd>
    children()
  </div>
}

fn arrival(ahead: Forecast) -> Figure {
  (plan, convoy) = (ahead.log.plan, ahead.log.convoy)
  label = "Arrival at {plan.station()}"
  (distance, home) = (kilometers(convoy.station_km - convoy.km), homecoming(ahead))

  match ahead.arrival() {
    :due(day) => {
      detail = "{distance} and {days(day - convoy.day)} to go, allowing for storms. {home}"
      Figure { label, value: date(plan, day), detail }
    }
    :out_of_range => Figure { label, value: "Out of range", detail: "{distance} to go." }
    :arrived(day) => Figure {
      label: "Arrived at {plan.station()}",
      value: date(plan, day),
      detail: home,
    }
    :turned_back => Figure { label, value: "Turned back", detail: home }
  }
}

fn offer(ahead: Forecast) -> Figure {
  (convoy, handover) = (ahead.log.convoy, ahead.handover)
  request = against_request(convoy.delivered + handover.offer, ahead.log.plan.requested)
  if convoy.heading == :homeward {
    return Figure { label: "Handed over", value: liters(convoy.delivered), detail: request }
  }

  so_far = if convoy.delivered > 0 { "{liters(convoy.delivered)} delivered so far. " } else { "" }
  reserve = handover.reserve.map(needed => "The return reserve is {liters(needed)}.")
    else "No load would cover the return."

  Figure {
    label: if convoy.delivered > 0 { "Can still hand over" } else { "Can hand over" },
    value: liters(handover.offer),
    detail: "{so_far}{request} {reserve}",
  }
}

fn against_request(total: Int, requested: Int) -> Text {
  if requested == 0 { return "" }
  if total == requested { return "The total is just what was asked for." }
  side = if total > requested { "above" } else { "short of" }
  "The total is {liters((total - requested).abs())} {side} the request."
}

fn tightest(ahead: Forecast) -> Figure {
  (plan, convoy) = (ahead.log.plan, ahead.log.convoy)
  if convoy.is_home() {
    detail = "The traverse took {days(convoy.day)}."
    return Figure { label: "Came home with", value: liters(convoy.aboard), detail }
  }

  label = "Tightest point going home"
  point = ahead.handover.tightest
  depot = if point.pickup > 0 { "the depot at " } else { "" }
  moment = if point.km == ahead.handover.start.km {
    "Before leaving "
  } else {
    "On reaching {depot}"
  }

  when = "{moment}{place(plan, point.km)}, about {date(plan, ahead.homeward_day(point))}."
  if point.on_arrival < 0 {
    detail = if ahead.handover.is_stranded_before_tightest() {
      "{when} That's even if every depot is reached."
    } else {
      when
    }

    return Figure { label, value: "{liters(-point.on_arrival)} short", detail }
  }

  Figure {
    label,
    value: liters(point.on_arrival),
    detail: "{when} {endurance(ahead, point.on_arrival)}",
  }
}

fn endurance(ahead: Forecast, aboard: Int) -> Text {
  storm_liters = ahead.trail.rates.storm_liters
  if storm_liters == 0.0 { return "" }
  "That's {(F64(aboard) / storm_liters).to_fixed(1)} storm days."
}
