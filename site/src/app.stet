// A tractor convoy's evening log, which projects how much of its fuel will reach the station.
import widgets/dialog
import widgets/toasts
import widgets/tooltips
import ./store
import ./views/balance { Balance }
import ./views/figures { Figures, warning }
import ./views/fuel_charts { FuelCharts }
import ./views/learned { Learned }
import ./views/log_table { LogTable }
import ./views/masthead { Masthead }
import ./views/tonight { Tonight }

view Page() {
  <Masthead/>
  <main>
    <div class="answers">
      if warning(store.ahead) is some(trouble) {
        <p class="alert danger" id="warning" role="alert">{trouble}</p>
      }
      <Figures ahead={store.ahead}/>
    </div>
    <aside><Tonight/></aside>
    <div class="workings">
      <FuelCharts ahead={store.ahead}/>
      <Balance convoy={store.ahead.log.convoy}/>
    </div>
    <div class="records">
      <Learned ahead={store.ahead}/>
      <section class="panel"><LogTable log={store.log}/></section>
    </div>
  </main>
  <dialog.ConfirmDialog/>
  <toasts.ToastList/>
  <tooltips.Tooltips/>
}
