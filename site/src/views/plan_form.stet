// The dialog for setting up a traverse, or changing its plan.
import calls
import editing { Draft }
import form_state
import icons { Icon }
import ../rules/entry { Surface }
import ../rules/plan { Guesses, Leg, Plan }
import ../store
import ../words { explain, kilometers }
import ./unsaved { FormDialog }

pub type Purpose = new_traverse | revision

// A new traverse starts from the last one's plan, since the route and the fleet seldom change.
pub view PlanForm(purpose: Purpose, on.close) {
  var today = store.today()
  var draft = Draft.of(
    if purpose == :revision { store.log.plan } else { Plan { ..store.log.plan, departure: @today } }
  )
  var problem: Text? = none

  // Taking an Edit makes the form ask first if another tab has changed the plan meanwhile.
  fn save(edited: calls.Edit<Plan>) {
    plan = form_state.typed(edited)
    is_saved = match purpose {
      :new_traverse => store.start_traverse(plan)
      :revision => store.change_plan(plan) catch conflict {
        @problem = explain(conflict)
        return
      }
    }

    if is_saved { on.close() }
  }

  <FormDialog
    is_unsaved={form_state.is_dirty("plan")}
    class="plan"
    aria-label="Plan"
    on.close={on.close()}
  >
    <h2>
      if purpose == :revision { "The plan" } else { "A new traverse" }
    </h2>
    <form
      id="plan"
      edits={edit @draft}
      key={purpose}
      autocomplete="off"
      on.submit={
        @problem = none
        save(form)
      }
    >
      if purpose == :new_traverse and store.has_own_work {
        <p class="alert warning">
          "This replaces the current log. To keep that, save a backup first."
        </p>
      }
      <div class="fields">
        <label>"Name" <input value={edit @draft.name}/></label>
        <label>"Base" <input value={edit @draft.base}/></label>
        <label>"Departure" <input type="date" value={edit @draft.departure}/></label>
        <label>
          "Fuel loaded (L)" <input inputmode="numeric" name="loaded" value={edit @draft.loaded}/>
        </label>
        <label>
          "Weight without fuel (t)" <input inputmode="numeric" value={edit @draft.dry_tonnes}/>
        </label>
        <label>
          "Station's request (L)" <input inputmode="numeric" value={edit @draft.requested}/>
        </label>
      </div>

      <hgroup>
        <h3>"Cargo"</h3>
        <p>"Both are on top of the weight without fuel. They're swapped at the station."</p>
      </hgroup>
      <div class="fields">
        <label>
          "Cargo for the station (t)"
          <input inputmode="numeric" value={edit @draft.station_cargo_tonnes}/>
        </label>
        <label>
          "Cargo to bring home (t)"
          <input inputmode="numeric" value={edit @draft.home_cargo_tonnes}/>
        </label>
      </div>

      <hgroup>
        <h3>"The route"</h3>
        <p>
          "The last leg ends at the station, {kilometers(@draft.route.sum(leg => leg.km.value() else 0))} from the base."
        </p>
      </hgroup>
      <div class="legs">
        <div class="leg" aria-hidden="true">
          <span>"To"</span><span>"km"</span><span>"Likely snow"</span>
        </div>
        for i in 0..@draft.route.size {
          <LegFields
            number={i + 1}
            leg={edit @draft.route[i]}
            is_only={@draft.route.size == 1}
            on.insert={@draft.route.insert(i, Draft<Leg>.blank())}
            on.remove={_ = @draft.route.remove(i)}
          />
        }
      </div>

      <hgroup>
        <h3>"The return reserve"</h3><p>"The station is offered only what's left after these."</p>
      </hgroup>
      <div class="fields">
        <label>
          "Margin on the burn (%)" <input inputmode="numeric" value={edit @draft.margin_percent}/>
        </label>
        <label>
          "Storm days in hand" <input inputmode="numeric" value={edit @draft.storm_days_in_hand}/>
        </label>
        <label>
          "Days at the station" <input inputmode="numeric" value={edit @draft.station_days}/>
        </label>
      </div>

      <GuessFields guesses={edit @draft.guesses}/>

      // The footer stays in sight however the dialog is scrolled.
      <footer>
        if @problem is some(message) { <p class="alert danger" role="alert">{message}</p> }
        <button type="button" on.click={on.close()}>"Cancel"</button>
        <button class="primary">
          if purpose == :revision { "Save the plan" } else { "Start the traverse" }
        </button>
      </footer>
    </form>
  </FormDialog>
}

view LegFields(number: Int, edit leg: Draft<Leg>, is_only: Bool, on.insert, on.remove) {
  <div class="leg">
    <input aria-label="End of leg {number}" value={edit @leg.to}/>
    <input aria-label="Length of leg {number}" inputmode="numeric" value={edit @leg.km}/>
    <select aria-label="Snow on leg {number}" value={edit @leg.surface}>
      for surface in Surface.all { <option value={surface.name}>{surface.label}</option> }
    </select>
    <button
      type="button"
      class="ghost icon small"
      aria-label="Add a leg before leg {number}"
      data-tip="Add a leg before this"
      on.click={on.insert()}
    >
      <Icon name={icons.plus}/>
    </button>

    // The second click of a double click would land on the next leg's button.
    <button
      type="button"
      class="ghost icon small"
      aria-label="Remove leg {number}"
      data-tip="Remove this leg"
      disabled={is_only}
      on.click={if event.click_count <= 1 { on.remove() }}
    >
      <Icon name={icons.x}/>
    </button>
  </div>
}

view GuessFields(edit guesses: Draft<Guesses>) {
  <hgroup>
    <h3>"First guesses"</h3>
    <p>
      "The drive is on firm snow, with the full load. Empty sleds are the same drive with no fuel or cargo aboard. The log will soon correct these."
    </p>
  </hgroup>
  <div class="fields">
    <label>"A day's drive (km)" <input inputmode="numeric" value={edit @guesses.drive_km}/></label>
    <label>
      "A day's drive (L)" <input inputmode="numeric" value={edit @guesses.drive_liters}/>
    </label>
    <label>
      "With empty sleds (L)"
      <input inputmode="numeric" placeholder="Optional" value={edit @guesses.empty_liters}/>
    </label>
    <label>
      "A day in camp (L)" <input inputmode="numeric" value={edit @guesses.camp_liters}/>
    </label>
    <label>"A storm day (L)" <input inputmode="numeric" value={edit @guesses.storm_liters}/></label>
  </div>
}
