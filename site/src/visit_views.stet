// What's shown around an evening that's being read.
import icons { Icon }
import widgets/dialog
import ./evening { Evening }
import ./prose { Story }
import ./questions
import ./saving
import ./sending { CopyLink }
import ./session
import ./sight
import ./visit

pub view Visit() {
  if visit.evening is some(evening) {
    <hgroup>
      <h2>
        if visit.is_called_kept {
          "An evening you kept"
        } else if visit.is_from_list {
          "An unsaved evening"
        } else {
          "An evening sent to you"
        }
      </h2>
      <p class="tally">{evening.tally()}</p>
    </hgroup>
    <Story/>
    <div class="row actions">
      if not visit.is_called_kept {
        <button on.click={keep(evening)}><Icon name={icons.bookmark}/>"Keep this evening"</button>
      }
      <CopyLink evening={evening}/>
      <button on.click={questions.confirm_walk_on(evening)}>
        <Icon name={icons.signpost}/>"Walk on from here"
      </button>
      if visit.is_listed {
        <button on.click={confirm_forget(evening)}>
          <Icon name={icons.eraser}/>"Forget this evening"
        </button>
      }
    </div>
  } else {
    <p class="no-evening" role="alert">"This link doesn’t hold an evening."</p>
  }
}

fn keep(evening: Evening) {
  saving.keep(evening)
  visit.mark_as_listed(evening)
  sight.after_bar_grows()  // It does if it has to say that the evening isn't saved.
}

action confirm_forget(evening: Evening) {
  skip if running

  if await dialog.confirm(
    "Forget this evening?",
    detail: "It will be gone from your list. A link to it will still open.",
    accept: "Forget it",
    decline: "Keep it",
    is_destructive: true,
  ) {
    saving.forget(evening)
    visit.leave()
  }
}
