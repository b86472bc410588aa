// Asks before a form's unsaved typing is thrown away.
import router
import widgets/dialog

pub view AskBeforeLeaving(is_unsaved: Bool) {
  task ask {
    run while is_unsaved

    await router.ask_before_leaving("Leave without saving?")
  }
}

// Escape is easy to press once too often, as when closing a date picker.
pub view FormDialog(is_unsaved: Bool, children: view(), on.close, ...dialog) {
  action close() {
    skip if running

    if not is_unsaved or await confirm_discarding() { await on.close() }
  }

  <dialog.AlertDialog on.close={close()} ...>
    <AskBeforeLeaving is_unsaved={is_unsaved}/>
    children()
  </dialog.AlertDialog>
}

fn confirm_discarding() -> Bool {
  await dialog.confirm(
    "Discard what you've typed?",
    accept: "Discard",
    decline: "Keep editing",
    is_destructive: true,
  )
}
