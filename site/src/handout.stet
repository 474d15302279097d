// The buttons that get a sheet to the people who need it.
import icons { Icon }
import widgets/toasts

pub view Handout(text: Str) {
  <button on.click={copy_out(text)}><Icon name={icons.clipboard_copy}/>"Copy as a message"</button>
  <button on.click={Window.print()}><Icon name={icons.printer}/>"Print"</button>
}

pub action copy_out(text: Text) {
  restart if running

  if await Clipboard.write(text) {
    toasts.show("Copied.", kind: :success)
  } else {
    toasts.show("This browser wouldn't copy it.", kind: :error)
  }
}
