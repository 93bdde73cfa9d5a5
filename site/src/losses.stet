// Tells the reader of anything that was saved and can't be read, until they dismiss it.
import ./saving

pub view Losses() {
  live is_walk_lost = saving.lost_from_journal == :walk
  live evenings = saving.lost_evenings + (if saving.lost_from_journal == :evening { 1 } else { 0 })

  if @is_walk_lost or @evenings > 0 {
    <div class="losses">
      <div role="alert">
        if @is_walk_lost {
          <p>"Your saved walk couldn’t be read, so it starts again at the bus stop."</p>
        }
        if @evenings > 0 {
          <p>"{@evenings.with_noun("saved evening")} couldn’t be read."</p>
        }
      </div>
      <button class="ghost small" on.click={saving.dismiss_losses()}>"Dismiss"</button>
    </div>
  }
}
