// Tells the reader of anything that was saved and can't be read, until they dismiss it.
import ./damage

pub view Losses() {
  if damage.is_walk_lost or damage.lost_evenings > 0 {
    <div class="losses">
      <div role="alert">
        if damage.is_walk_lost {
          <p>"Your saved walk couldn’t be read, so it starts again at the bus stop."</p>
        }
        if damage.lost_evenings > 0 {
          <p>"{damage.lost_evenings.with_noun("saved evening")} couldn’t be read."</p>
        }
      </div>
      <button class="ghost small" on.click={damage.dismiss()}>"Dismiss"</button>
    </div>
  }
}
