// How the projected delivery has moved from one evening to the next.
import ../rules/forecast { Forecast }
import ../rules/logbook { Logbook }
import ../words { liters }
import ./plot { Plot, Reading, Scale, svg_points }

fn evening(day: Int) -> Text {
  if day == 0 { "The plan" } else { "Day {day}" }
}

pub view OfferHistory(log: Logbook) {
  live totals =
    List.filled_by(log.days.size + 1, day => Forecast.of(log.through(day)).for_station())
  live request = log.plan.requested
  live levels = if @request > 0 { @totals + [@request] } else { @totals }
  live scale = Scale.around(log.days.size, @levels.min() else 0, @levels.max() else 0)
  live readings = List.filled_by(@totals.size, day => Reading {
    x: day,
    y: F64(@totals[day]),
    label: "{evening(day)}: {liters(@totals[day])}",
  })

  <figure id="history">
    <figcaption>
      "Liters for the station, as projected each evening."
      if @request > 0 { " The dashed line is its request of {liters(@request)}." }
    </figcaption>
    <Plot
      scale={@scale}
      label="The projected delivery on each evening"
      from={evening(0)}
      to={evening(@scale.span)}
      readings={@readings}
      callout={@readings.last()}
    >
      view lines() {
        if @request > 0 {
          <polyline class="request" points={svg_points([(0, @request), (@scale.span, @request)])}/>
        }
        <polyline
          class="totals"
          points={svg_points(List.filled_by(@totals.size, day => (day, @totals[day])))}
        />
      }
    </Plot>
  </figure>
}
