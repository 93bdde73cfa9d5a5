// What's shown around an evening that's being read.
import icons { Icon }
import ./evening { Evening }
import ./prose { Story }
import ./questions
import ./sending { CopyLink }
import ./visit

pub view Visit(evening: Evening) {
  <hgroup>
    <h2>{visit.kind.heading}</h2>
    <p class="tally">{evening.tally()}</p>
  </hgroup>
  <Story is_evening={true}/>
  <div class="row actions">
    if visit.kind.can_keep {
      <button on.click={visit.keep(evening)}>
        <Icon name={icons.bookmark}/>"Keep this evening"
      </button>
    }
    <CopyLink evening={evening}/>
    <button on.click={questions.confirm_walk_on(evening)}>
      <Icon name={icons.signpost}/>"Walk on from here"
    </button>
    if visit.kind.can_forget {
      <button on.click={questions.confirm_forget(evening)}>
        <Icon name={icons.eraser}/>"Forget this evening"
      </button>
    }
  </div>
}

pub view RefusedLink() {
  <p class="no-evening" role="alert">"This link doesn’t hold an evening."</p>
}
