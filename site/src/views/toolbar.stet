// The buttons that act on the whole traverse.
import icons { Icon }
import ../store
import ./plan_form { Purpose }

pub view Toolbar(on.plan: Purpose) {
  <div class="toolbar">
    <button
      class="icon"
      aria-label="Undo"
      data-tip="Undo"
      disabled={not store.can_undo}
      on.click={store.undo_change()}
    >
      <Icon name={icons.undo_2}/>
    </button>
    <button
      class="icon"
      aria-label="Redo"
      data-tip="Redo"
      disabled={not store.can_redo}
      on.click={store.redo_change()}
    >
      <Icon name={icons.redo_2}/>
    </button>
    <button on.click={on.plan(:revision)}><Icon name={icons.map}/>"Plan"</button>
    <button aria-label="New traverse" on.click={on.plan(:new_traverse)}>
      <Icon name={icons.plus}/>"New"
    </button>
  </div>
}
