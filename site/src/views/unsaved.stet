// Asks before a form's unsaved typing is thrown away. In both views, `form` is that form's id.
import form_state
import router
import widgets/dialog

pub view AskBeforeLeaving(form: Str) {
  task ask {
    run while form_state.is_dirty(form)

    await router.ask_before_leaving("Leave without saving?")
  }
}

// Escape is easy to press once too often, as when closing a date picker.
pub view FormDialog(form: Str, children: view(), on.close, ...dialog) {
  action close() {
    skip if running

    if not form_state.is_dirty(form) or await confirm_discarding() { await on.close() }
  }

  <dialog.AlertDialog on.close={close()} ...>
    <AskBeforeLeaving form={form}/>
    children()
  </dialog.AlertDialog>
}

fn confirm_discarding() -> Bool {
  await dialog.confirm(
    "Discard what you've typed?",
    accept: "Discard",
    decline: "Keep editing",
    is_destructive: true,
  )
}
