// The tabs at the foot of the page.
import widgets/tabs
import ../rules/forecast { Forecast }
import ./depot_table { DepotTable }
import ./log_table { LogTable }
import ./offer_history { OfferHistory }

table Record | label: Str {
  days       | "Logbook"
  depots     | "Depots"
  offers     | "The offer over time"
}

pub view Records(ahead: Forecast) {
  var shown = Record.days

  <section class="panel">
    <tabs.Tabs
      id="records"
      aria-label="Records"
      items={Record.all}
      selected={@shown}
      on.select={@shown = value}
    >
      view label(record) { {record.label} }
    </tabs.Tabs>
    <tabs.Panel id="records">
      match @shown {
        :days => <LogTable log={ahead.log}/>
        :depots => <DepotTable ahead={ahead}/>
        :offers => <OfferHistory log={ahead.log}/>
      }
    </tabs.Panel>
  </section>
}
