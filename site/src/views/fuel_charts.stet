// The fuel aboard along the route. The way home has a chart of its own, since it would be a flat
// line on the scale of the way out.
import ../rules/entry { Heading }
import ../rules/forecast { Forecast }
import ../rules/plan { Plan }
import ../words { date, liters, place }
import ./curves { Curves, Mark, way_home, way_out }
import ./plot { Plot, Reading, Scale, svg_points }

pub view FuelCharts(ahead: Forecast) {
  <div class="charts">
    <section class="panel" id="way-out">
      <hgroup><h2>"The way out"</h2><p>"Liters aboard"</p></hgroup>
      <FuelChart
        plan={ahead.log.plan}
        heading={:outbound}
        curves={way_out(ahead)}
        callout={on_arrival(ahead)}
      />
      <ul class="legend"><li class="logged">"Logged"</li><li class="projected">"Projected"</li></ul>
    </section>
    <section class="panel" id="way-home">
      <hgroup>
        <h2>"The way home"</h2>
        <p>
          if ahead.handover.start.has_depot() {
            "Liters aboard after the handover, with the depot in camp. Each step up is another depot."
          } else {
            "Liters aboard after the handover. Each step up is a depot."
          }
        </p>
      </hgroup>
      <FuelChart
        plan={ahead.log.plan}
        heading={:homeward}
        curves={way_home(ahead)}
        callout={tightest(ahead)}
        floor={ahead.handover.floor}
      />
      <ul class="legend">
        <li class="projected">"With the margin"</li>
        <li class="hopeful">"If all goes well"</li>
        <li class="floor">"Kept for storms"</li>
      </ul>
    </section>
  </div>
}

data Callout { km: Int, liters: Int, words: Text }

fn on_arrival(ahead: Forecast) -> Callout? {
  point = try ahead.way_out.last()
  Callout { km: point.km, liters: point.on_arrival, words: "On arrival" }
}

fn tightest(ahead: Forecast) -> Callout? {
  if ahead.log.convoy.is_home() { return none }
  handover = ahead.handover
  (point, words) = if handover.is_stranded_before_tightest() {
    (try handover.way_home.last(), "Depot out of reach")
  } else {
    (handover.tightest, "Tightest")
  }

  Callout { km: point.km, liters: point.on_arrival, words }
}

view FuelChart(plan: Plan, heading: Heading, curves: Curves, callout: Callout?, floor: Int = 0) {
  live marks = curves.logged + curves.projected
  live levels = (@marks + curves.hopeful).map(mark => mark.liters) + [0, floor]
  live scale = Scale.around(plan.station_km(), @levels.min() else 0, @levels.max() else 0)

  // Both charts read from left to right.
  fn along(km: Int) -> Int {
    if heading == :outbound { km } else { plan.station_km() - km }
  }

  fn points(line: [Mark]) -> Text { svg_points(line.map(mark => (along(mark.km), mark.liters))) }

  fn reading(km: Int, aboard: Int, words: Str) -> Reading {
    Reading { x: along(km), y: F64(aboard), label: "{words}: {liters(aboard)}" }
  }

  readings =
    @marks.map(it => reading(it.km, it.liters, "{date(plan, it.day)}, {place(plan, it.km)}"))
  (from, to) = if heading == :outbound {
    (plan.base[..], plan.station())
  } else {
    (plan.station(), plan.base[..])
  }

  <Plot
    scale={@scale}
    label="Fuel aboard from {from} to {to}"
    from={from}
    to={to}
    readings={readings}
    callout={callout.map(it => reading(it.km, it.liters, it.words))}
  >
    view lines() {
      <rect class="floor" width={@scale.span} height={floor}/>
      <polygon class="logged" points={points(down_to_zero(curves.logged))}/>
      <polygon class="projected" points={points(down_to_zero(curves.projected))}/>
      <polygon class="hopeful" points={points(margin_band(curves))}/>
      <polyline class="projected" points={points(curves.projected)}/>
      <polyline class="logged" points={points(curves.logged)}/>
    }
  </Plot>
}

// The outline of the area under a line.
fn down_to_zero(line: [Mark]) -> List<Mark> {
  if line.is_empty() { return [] }
  [Mark { ..line[0], liters: 0 }] + line + [Mark { ..line[line.size - 1], liters: 0 }]
}

// The outline of the area between the hopeful line and the projected one.
fn margin_band(curves: Curves) -> List<Mark> {
  if curves.hopeful.is_empty() { [] } else { curves.hopeful + curves.projected.reversed() }
}
