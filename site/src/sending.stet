// Copies an evening's sentence, or a link that holds the whole evening.
import browser
import icons { Icon }
import widgets/toasts
import ./evening { Evening }
import ./link { Source }

pub view CopySentence(evening: Evening) {
  <button on.click={copy_sentence(evening)}>
    <Icon name={icons.clipboard}/>"Copy the sentence"
  </button>
}

pub view CopyLink(evening: Evening) {
  <button on.click={copy_link(evening)}><Icon name={icons.link}/>"Copy a link"</button>
}

action copy_sentence(evening: Evening) {
  skip if running

  await copy_and_say(evening.sentence(), "The sentence is copied.")
}

action copy_link(evening: Evening) {
  skip if running

  if link.can_send(evening) {
    address = "{window.origin}/#{Source.link.word}={link.encode(evening)}"
    await copy_and_say(address, "The link is copied.")
  } else {
    toasts.show("This evening is too long to send.", kind: :warning)
  }
}

fn copy_and_say(text: Text, success: Text) {
  if await Clipboard.write(text) {
    toasts.show(success)
  } else {
    toasts.show("This browser wouldn’t copy it.", kind: :error)
  }
}
