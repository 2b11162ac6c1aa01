// The dialog that every form goes in. package.stet lets no other file draw one.
import form_state
import widgets/dialog

// Give the form this id, so that the dialog can tell whether it has been typed in.
pub const form_id = "dialog-form"

// Escape or a click outside may be a slip, so this asks before any typing is lost.
pub view FormDialog(on.close, children: view(), ...dialog) {
  live is_dirty = form_state.is_dirty(form_id)

  fn dismiss() {
    if not @is_dirty
        or await dialog.confirm(
          "Discard what you've typed?",
          accept: "Discard it",
          decline: "Keep editing",
          is_destructive: true,
        ) {
      await on.close()
    }
  }

  <dialog.Dialog on.close={await dismiss()} ...>children()</dialog.Dialog>
}
