// The entry form's two groups of radio buttons.
import ../rules/convoy { Convoy }
import ../rules/entry { Activity, Heading, Surface }

pub table Kind | label: Str   | heading: Heading? {
  outbound     | "Drove on"   | :outbound
  homeward     | "Drove back" | :homeward
  storm        | "Storm"      | none
  halt         | "Halt"       | none
}

pub fn kind_of(activity: Activity) -> Kind {
  match activity {
    :drive(drive) => if drive.heading == :outbound { :outbound } else { :homeward }
    :storm => :storm
    :halt => :halt
  }
}

pub fn likely_kind(convoy: Convoy) -> Kind {
  if convoy.heading == :homeward { return :homeward }
  if convoy.is_at_station() { :halt } else { :outbound }
}

pub view KindChoice(chosen: Kind, on.choose: Kind) {
  <fieldset class="choices">
    <legend>"The day"</legend>
    for kind in Kind.all {
      <label>
        <input type="radio" name="kind" checked={kind == chosen} on.change={on.choose(kind)}/>
        {kind.label}
      </label>
    }
  </fieldset>
}

pub view SurfaceChoice(chosen: Surface, on.choose: Surface) {
  <fieldset class="choices">
    <legend>"The snow"</legend>
    for surface in Surface.all {
      <label data-surface={surface}>
        <input
          type="radio"
          name="surface"
          checked={surface == chosen}
          on.change={on.choose(surface)}
        />
        {surface.label}
      </label>
    }
  </fieldset>
}
