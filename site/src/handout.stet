// The buttons that get a sheet to the people who need it.
import icons { Icon }
import widgets/toasts

pub view CopyButton(...button) {
  <button ...><Icon name={icons.clipboard_copy}/>"Copy as a message"</button>
}

// `on.print` runs before each printing, and may run twice for one. The browser's own menu can print
// the sheet even if the button isn't offered.
pub view PrintButton(is_offered: Bool = true, on.print) {
  task hear_printing {
    loop {
      await Window.wait_for(["beforeprint"])
      on.print()
    }
  }

  fn print() {
    on.print()
    Window.print()
  }

  if not is_offered { return }
  <button on.click={print()}><Icon name={icons.printer}/>"Print"</button>
}

// Gives false if the browser refused.
pub fn copy_out(text: Str) -> ignorable Bool {
  is_copied = await Clipboard.write(text)
  if is_copied {
    toasts.show("Copied.", kind: :success)
  } else {
    toasts.show("This browser wouldn't copy it.", kind: :error)
  }

  is_copied
}
