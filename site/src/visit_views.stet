// What's shown around an evening that's being read.
import ./prose { Story }
import ./visit

pub view Visit() {
  if visit.evening is some(evening) {
    <hgroup>
      <h2>
        if visit.is_from_list { "An evening you kept" } else { "An evening sent to you" }
      </h2>
      <p class="tally">{evening.tally()}</p>
    </hgroup>
    <Story/>
  } else {
    <p class="no-evening" role="alert">"This link doesn’t hold an evening."</p>
  }
}
