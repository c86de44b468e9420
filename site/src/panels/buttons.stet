// Buttons that several parts of the page use.
import icons { Icon }
import widgets/toasts

// Its label is its tooltip too.
pub view IconButton(label: Str, children: view(), ...button) {
  <button class="ghost small icon" aria-label={label} data-tip={label} ...>children()</button>
}

pub view CopyButton(label: Str, text: Str) {
  <button class="small" on.click={copy_text(text)}><Icon name={icons.clipboard}/>{label}</button>
}

action copy_text(text: Text) {
  skip if running

  if await Clipboard.write(text) {
    toasts.show("Copied.", kind: :success)
  } else {
    toasts.show(
      "This browser wouldn’t copy it. Select the text, and copy it by hand.",
      kind: :error,
    )
  }
}
