// The panel for logging the next day.
import widgets/toasts
import ../store
import ../words { date }
import ./entry_form { EntryForm }
import ./typing { Typing }
import ./unsaved { AskBeforeLeaving }

pub view Tonight() {
  // The form starts afresh only once it's saved, so typing outlasts a change to the days before it,
  // even one that brings the convoy home and takes the form away.
  var typing = Typing.of(none)
  var times_saved = 0

  live day = store.log.days.size + 1
  live is_unsaved = @typing.differs_from(Typing.of(none), store.log)

  fn finish() {
    toasts.show("Logged day {store.log.days.size}.", kind: :success)
    @typing = Typing.of(none)
    @times_saved += 1
  }

  <section class="panel" id="tonight" tabindex="-1">
    <AskBeforeLeaving is_unsaved={@is_unsaved}/>
    if store.log.convoy.is_home() {
      <h2>"Home again"</h2>
      <p>"The traverse is over. You can still correct any day in the logbook."</p>
      if @is_unsaved {
        <p>
          "What you'd typed for the next day isn't logged. It's kept in case the convoy isn't home after all."
        </p>
      }
    } else {
      <hgroup>
        <h2>"This evening's entry"</h2>
        <p>"Day {@day}, {date(store.log.plan, @day)}"</p>
      </hgroup>
      <EntryForm
        id="entry"
        key={@times_saved}
        log={store.log}
        day={@day}
        typing={edit @typing}
        on.saved={finish()}
      >
        <button class="primary" style.width="100%">"Log day {@day}"</button>
      </EntryForm>
    }
  </section>
}
