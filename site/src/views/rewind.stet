// A slider that takes the forecast back to an earlier evening.
import ../store

pub view Rewind() {
  if store.log.days.is_empty() { return }

  <label>
    "Rewind"
    <input
      type="range"
      min="0"
      max={store.log.days.size}
      value={store.shown_day}
      on.input={store.look_back(value)}
    />
  </label>
}
