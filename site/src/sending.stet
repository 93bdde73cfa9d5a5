// Copies a link that holds a whole evening.
import browser
import icons { Icon }
import widgets/toasts
import ./evening { Evening }
import ./link { Source }

pub view CopyLink(evening: Evening) {
  <button on.click={copy_link(evening)}><Icon name={icons.link}/>"Copy a link"</button>
}

action copy_link(evening: Evening) {
  skip if running

  if not link.can_send(evening) {
    toasts.show("This evening is too long to send.", kind: :warning)
  } else if await Clipboard.write("{window.origin}/#{Source.link.word}={link.encode(evening)}") {
    toasts.show("The link is copied.")
  } else {
    toasts.show("This browser wouldn’t copy it.", kind: :error)
  }
}
