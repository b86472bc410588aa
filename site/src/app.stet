// A tractor convoy's evening log, which projects how much of its fuel will reach the station.
import widgets/dialog
import widgets/toasts
import widgets/tooltips
import ./store
import ./views/balance { Balance }
import ./views/figures { Figures, warning }
import ./views/fuel_charts { FuelCharts }
import ./views/learned { Learned }
import ./views/masthead { Masthead }
import ./views/plan_form { PlanForm, Purpose }
import ./views/records { Records }
import ./views/tonight { Tonight }
import ./views/toolbar { Toolbar }

view Page() {
  var planning: Purpose? = none

  <Masthead><Toolbar on.plan={@planning = value}/></Masthead>
  <main>
    <div class="answers">
      if store.is_sample {
        <div class="notice">
          <span>
            <b>"This is a sample traverse."</b>
            " The convoy burns the fuel that it hauls. Log a day, and see what's left for the station."
          </span>
          <button class="small" on.click={@planning = :new_traverse}>"Start your own"</button>
        </div>
      }
      if warning(store.ahead) is some(trouble) {
        <p class="alert danger" id="warning" role="alert">{trouble}</p>
      }
      <Figures ahead={store.ahead}/>
    </div>
    <aside><Tonight/></aside>
    <div class="workings">
      <FuelCharts ahead={store.ahead}/>
      <Balance convoy={store.ahead.log.convoy}/>
    </div>
    <div class="records">
      <Learned ahead={store.ahead}/>
      <Records ahead={store.ahead}/>
    </div>
  </main>
  if @planning is some(purpose) {
    <PlanForm purpose={purpose} on.close={@planning = none}/>
  }
  <dialog.ConfirmDialog/>
  <toasts.ToastList/>
  <tooltips.Tooltips/>
}
