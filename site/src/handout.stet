// The buttons that get a sheet to the people who need it.
import icons { Icon }
import widgets/toasts
import ./desk

pub view Handout(text: Str) {
  <button on.click={copy_out(with_warning(text))}>
    <Icon name={icons.clipboard_copy}/>"Copy as a message"
  </button>
  <button on.click={Window.print()}><Icon name={icons.printer}/>"Print"</button>
}

// Whoever gets the message can't see the page's own notice.
fn with_warning(text: Str) -> Text {
  if desk.undecided.is_empty() { return text }
  "DRAFT, with {desk.undecided.size.with_noun("move", "moves")} not yet ordered. {text}"
}

pub action copy_out(text: Text) {
  restart if running

  if await Clipboard.write(text) {
    toasts.show("Copied.", kind: :success)
  } else {
    toasts.show("This browser wouldn't copy it.", kind: :error)
  }
}
