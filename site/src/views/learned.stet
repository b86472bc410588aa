// What the log has taught the page, and the drives that it learned from.
import fields
import extra/data_table
import ../rules/convoy { Trip }
import ../rules/course { rounded }
import ../rules/entry { Surface }
import ../rules/forecast { Forecast }
import ../rules/learning {
  Haul, Rates, hauls, liters_per_tonne, planned_rate, weighed_at_departure, weighed_besides_fuel,
  weighed_fleet,
}
import ../words { liters }
import ./plot { Plot, Reading, Scale }

pub view Learned(ahead: Forecast) {
  live trips = trips_to_show(ahead.trail.rates)

  <section class="panel" id="learned">
    <hgroup>
      <h2>"What the log has learned"</h2>
      <p>"Each figure starts from the plan, and moves toward what the convoy really does."</p>
    </hgroup>
    <div class="halves">
      <div class="stack">
        for trip in @trips {
          if @trips.size > 1 { <h3>{trip.label}</h3> }
          <SurfaceTable ahead={ahead} trip={trip}/>
        }
        <Stops rates={ahead.trail.rates}/>
      </div>
      <Lightening ahead={ahead} trips={@trips}/>
    </div>
  </section>
}

// Until the return has a drive, its rates are just the way out's.
fn trips_to_show(rates: Rates) -> List<Trip> {
  if rates.return_trip.any(rate => rate.days_logged > 0) { Trip.all } else { [:way_out] }
}

data Row { surface: Surface, days: Int, liters_per_km: F64, percent_of_plan: Int, km_per_day: F64 }
Row is fields.Fields

fn row_of(ahead: Forecast, trip: Trip, surface: Surface) -> Row {
  (plan, rate) = (ahead.log.plan, ahead.trail.rates.on(trip, surface))
  weighed = weighed_besides_fuel(plan, ahead.log.convoy.trip) + ahead.log.convoy.aboard

  // Learning scales the whole line, so any drive gives the same ratio.
  against = rate.hauling(1.0, 1.0) / planned_rate(plan, surface).hauling(1.0, 1.0)

  Row {
    surface,
    days: rate.days_logged,
    liters_per_km: rate.hauling(1.0, F64(weighed)),
    percent_of_plan: rounded(against * 100.0),
    km_per_day: rate.km_per_day,
  }
}

const columns: List<data_table.Column> = [
  data_table.column("surface", "Surface", sortable: false),
  data_table.column("days", "Days", sortable: false),
  data_table.column("liters_per_km", "L/km at this load", sortable: false),
  data_table.column("percent_of_plan", "Against the plan", sortable: false),
  data_table.column("km_per_day", "km a day", sortable: false),
]

view SurfaceTable(ahead: Forecast, trip: Trip) {
  live rows = Surface.all.map(surface => row_of(ahead, trip, surface))
  live table = data_table.table(@rows, row => row.surface.name, columns)

  <data_table.Table
    table={@table}
    label="{trip.label}: consumption on each surface"
    id="rates-{trip.name}"
  >
    view cell(row, field) {
      match field {
        "surface" => <span>
          <span class="swatch" data-surface={row.surface}></span>{row.surface.label}
        </span>
        "days" => if row.days == 0 { "none yet" } else { "{row.days}" }
        "liters_per_km" => "{row.liters_per_km.to_fixed(1)}"
        "percent_of_plan" => "{against_plan(row.percent_of_plan)}"
        else => "{row.km_per_day.to_fixed(0)}"
      }
    }
  </data_table.Table>
}

fn against_plan(percent: Int) -> Text {
  if percent == 100 { return "as planned" }
  "{(percent - 100).abs()}% {if percent > 100 { "more" } else { "less" }}"
}

view Stops(rates: Rates) {
  <dl>
    <div><dt>"A storm day burns"</dt><dd>{liters(rounded(rates.storm_liters))}</dd></div>
    <div><dt>"The camp burns"</dt><dd>"{liters(rounded(rates.camp_liters))} a day"</dd></div>
    <div>
      <dt>"Days lost per 10 driven"</dt>
      <dd>{((rates.storms_per_drive + rates.halts_per_drive) * 10.0).to_fixed(1)}</dd>
    </div>
  </dl>
}

// The sleds are full on the left and empty on the right, so the days run roughly from left to
// right.
view Lightening(ahead: Forecast, trips: [Trip]) {
  (plan, rates) = (ahead.log.plan, ahead.trail.rates)
  drives = hauls(ahead.log, rates.camp_liters)

  // The cargo for home can make the return heavier than the full load.
  (at_departure, fleet) = (weighed_at_departure(plan), weighed_fleet(plan))
  heaviest = max(at_departure, drives.map(haul => rounded(haul.weighed)).max() else at_departure)
  levels = drives.map(haul => haul.liters / haul.km)
    + (rates.way_out + rates.return_trip).map(rate => rate.hauling(1.0, F64(heaviest)))
  scale = Scale.around(heaviest - fleet, 0, rounded((levels.max() else 0.0).ceil()))
  readings = drives.map(haul => Reading {
    x: heaviest - rounded(haul.weighed),
    y: haul.liters / haul.km,
    label: summary(haul),
  })

  <figure>
    <figcaption>
      "Liters a kilometer as the sleds lighten. Each dot is a day's drive."
      if trips.has(:return_trip) { " The return's are rings, and its lines are dotted." }
    </figcaption>
    <Plot
      scale={scale}
      label="Consumption against weight"
      from="{if heaviest > at_departure { "Heaviest" } else { "Full" }}, {plan.dry_tonnes + scale.span / liters_per_tonne} t"
      to="Empty, {plan.dry_tonnes} t"
      readings={readings}
    >
      view lines() {
        for trip in trips {
          for surface in Surface.all {
            rate = rates.on(trip, surface)
            (left, right) = (rate.hauling(1.0, F64(heaviest)), rate.hauling(1.0, F64(fleet)))
            ends = "0,{left.to_fixed(2)} {scale.span},{right.to_fixed(2)}"
            <polyline
              data-trip={trip}
              data-surface={surface}
              class.unseen={rate.days_logged == 0}
              points={ends}
            />
          }
        }
      }
      for i, haul in drives key haul.day {
        <span
          class="dot"
          data-trip={haul.trip}
          data-surface={haul.surface}
          style.left="{scale.across(readings[i].x)}%"
          style.bottom="{scale.up(readings[i].y)}%"
        ></span>
      }
    </Plot>
  </figure>
}

fn summary(haul: Haul) -> Text {
  trip = if haul.trip == :return_trip { ", on the return" } else { "" }
  "Day {haul.day}, {haul.surface.label}{trip}: {(haul.liters / haul.km).to_fixed(1)} L/km"
}
