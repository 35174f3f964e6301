// Copies a checklist, and says whether that worked.
import widgets/toasts

// `what` is the checklist's name on its button.
pub fn copy_checklist(checklist: Text, what: Text) {
  if await Clipboard.write(checklist) {
    toasts.show("Copied as a checklist.", kind: :success)
  } else {
    toasts.show("This browser wouldn't copy the {what}.", kind: :error)
  }
}
