import router
import widgets/dialog

// A dialog round a form. Once that has been changed, a click beside the dialog doesn't close it,
// though Escape does, and the browser asks before the page is left.
pub view FormDialog(title_id: HtmlName, is_changed: Bool, on.close, children: view()) {
  task ask_before_leaving {
    run while is_changed

    await router.ask_before_leaving("Leave without saving?")
  }

  <dialog.Dialog
    aria-labelledby={title_id}
    on.close={if not is_changed { on.close() }}
    on.cancel={on.close()}
  >
    children()
  </dialog.Dialog>
}
