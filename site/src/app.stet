// A tractor convoy's evening log, which projects how much of its fuel will reach the station.
import site
import widgets/dialog
import widgets/toasts
import widgets/tooltips
import ./copying { BrowserClipboard, Copying }
import ./store
import ./views/balance { Balance }
import ./views/evening_report { EveningReport }
import ./views/figures { Figures }
import ./views/fuel_charts { FuelCharts }
import ./views/keeping { Keeping }
import ./views/learned { Learned }
import ./views/masthead { Masthead }
import ./views/notices { Notices }
import ./views/plan_form { PlanForm, Purpose }
import ./views/records { Records }
import ./views/saving { confirm_handover }
import ./views/tonight { Tonight }
import ./views/toolbar { Toolbar }

// There's no network on the ice.
const config = site.Config { offline: site.Offline { files: ["icon.svg"] } }

with Copying = BrowserClipboard {}

// No part of the page logs an entry without the check on its handover.
claim before store.write_entry(log, day, entry) { confirm_handover(log, day, entry) returned true }

view Page() {
  var planning: Purpose? = none

  <Masthead><Toolbar on.plan={@planning = value}/></Masthead>
  <main>
    <div class="answers">
      <Notices on.start={@planning = :new_traverse}/>
      <Figures ahead={store.shown} on.plan={@planning = :revision}/>
    </div>
    <aside><Tonight/></aside>
    <div class="workings">
      <EveningReport ahead={store.shown}/>
      <FuelCharts ahead={store.shown}/>
      <Balance convoy={store.shown.log.convoy}/>
    </div>
    <div class="records">
      <Learned ahead={store.shown}/>
      <Records ahead={store.latest}/>
      <Keeping/>
    </div>
  </main>
  if @planning is some(purpose) {
    <PlanForm purpose={purpose} on.close={@planning = none}/>
  }
  <dialog.ConfirmDialog/>
  <toasts.ToastList/>
  <tooltips.Tooltips/>
}
