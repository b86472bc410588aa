// The top of the page: the traverse's name, over a picture of its progress.
import ../rules/logbook { Logbook }
import ../store
import ../words { date, place }
import ./drawings { Backdrop }
import ./rewind { Rewind }
import ./route { Route }

pub view Masthead(children: view()) {
  <header>
    <Backdrop/>
    <div class="scene">
      <div class="top">
        <hgroup>
          <p class="kicker">"Traverse Evening Fuel Log"</p>
          <h1>{store.log.plan.name}</h1>
          <p id="position">{position(store.shown.log)}</p>
        </hgroup>
        <div class="controls">children() <Rewind/></div>
      </div>
      <Route ahead={store.shown}/>
    </div>
  </header>
}

pub fn position(log: Logbook) -> Text {
  (plan, convoy) = (log.plan, log.convoy)
  if convoy.day == 0 { return "Leaving {plan.base} on {date(plan, 1)}" }
  camp = "Day {convoy.day}, {date(plan, convoy.day)}: at {place(plan, convoy.km)}"
  if convoy.is_home() or convoy.is_at_station() { camp } else { "{camp}, {convoy.heading.name}" }
}
