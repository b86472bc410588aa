// The top of the page: the traverse's name, over a picture of its progress.
import ../sentences { position }
import ../store
import ./drawings { Backdrop }
import ./rewind { Rewind }
import ./route { Route }

pub view Masthead(children: view()) {
  <header>
    <Backdrop/>
    <div class="scene">
      <div class="top">
        <hgroup>
          <p class="kicker">"Traverse Evening Fuel Log"</p>
          <h1>{store.log.plan.name}</h1>
          <p id="position">{position(store.shown.log)}</p>
        </hgroup>
        <div class="controls">children() <Rewind/></div>
      </div>
      <Route ahead={store.shown}/>
    </div>
  </header>
}
