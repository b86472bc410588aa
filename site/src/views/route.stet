// The route from the base to the station, with its snow, its depots and the convoy.
import ../rules/convoy { Convoy }
import ../rules/entry { Surface }
import ../rules/forecast { Forecast }
import ../rules/plan { Plan, Waypoint }
import ../words { kilometers, liters, place }
import ./drawings { Flag, Huts, Station, Tractor }

data Run { key from: Int, km: Int, surface: Surface }

fn runs(ground: [Surface]) -> List<Run> {
  var found = List<Run>()
  for km, surface in ground {
    if found.last()?.surface != surface { found.push(Run { from: km, km: 0, surface }) }
    found[found.size - 1].km += 1
  }

  found
}

// The places along the way that have room for a label.
fn labeled(plan: Plan) -> List<Waypoint> {
  room = plan.station_km().ceil_div(10)
  var shown = List<Waypoint>()
  for waypoint in plan.waypoints() {
    previous = shown.last()?.km else 0
    if previous + room <= waypoint.km <= plan.station_km() - room { shown.push(waypoint) }
  }

  shown
}

fn percent(convoy: Convoy, km: Int) -> F64 { F64(km * 100) / F64(convoy.station_km) }

pub view Route(ahead: Forecast) {
  live plan = ahead.log.plan
  live convoy = ahead.log.convoy

  <div class="route">
    <div class="sights">
      <div class="base"><Huts/></div>
      <div class="station"><Station/></div>
      for depot in @convoy.depots key depot.laid_on {
        if depot.remaining() == 0 { continue }
        label = "{liters(depot.remaining())} at {place(@plan, depot.km)}"
        <div
          class="depot"
          class.abandoned={not depot.is_waiting()}
          style.left="{percent(@convoy, depot.km)}%"
          role="img"
          aria-label={label}
          data-tip={label}
        >
          <Flag/>
        </div>
      }
      <div
        class="convoy"
        class.homeward={@convoy.heading == :homeward}
        style.left="{percent(@convoy, @convoy.km)}%"
        role="img"
        aria-label="The convoy, at {place(@plan, @convoy.km)}"
      >
        <div style.translate="{-percent(@convoy, @convoy.km)}%">
          <Tractor fullness={F64(@convoy.aboard) / F64(@convoy.loaded)}/>
        </div>
      </div>
    </div>
    <div class="ground">
      for run in runs(ahead.trail.ground) {
        <span
          data-surface={run.surface}
          data-tip="{run.surface.label}, {kilometers(run.km)}"
          style.width="{percent(@convoy, run.km)}%"
        ></span>
      }
    </div>
    <ol class="places">
      <li class="terminus" style.left="0%">{@plan.base}</li>
      for waypoint in labeled(@plan) key waypoint.km {
        <li style.left="{percent(@convoy, waypoint.km)}%">{waypoint.name}</li>
      }
      <li class="terminus" style.left="100%">{@plan.station()}</li>
    </ol>
    <ul class="key">
      for surface in Surface.all {
        <li><span class="swatch" data-surface={surface}></span>{surface.label}</li>
      }
    </ul>
  </div>
}
