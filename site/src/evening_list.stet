// The list of evenings.
import widgets/dialog
import ./evening { Evening }
import ./saving
import ./shelf { Entry }
import ./visit

pub view Evenings() {
  var is_open = false

  <button class="ghost small" on.click={@is_open = true}>"Evenings"</button>
  if @is_open {
    <dialog.Dialog aria-label="Your evenings" on.close={@is_open = false}>
      <header>
        <h2>"Your evenings"</h2>
        <button class="ghost small" on.click={@is_open = false}>"Close"</button>
      </header>
      <EveningList
        entries={saving.listed}
        on.open={
          @is_open = false
          visit.open(value)
        }
      />
    </dialog.Dialog>
  }
}

pub view EveningList(entries: [Entry], on.open: Evening) {
  <ul class="evenings">
    for index, entry in entries key index {
      <li>
        match entry {
          :evening(evening) => {
            <button class="plain sentence" on.click={on.open(evening)}>{evening.sentence()}</button>
            <small>{evening.tally()}</small>
            if saving.unsaved.has(entry) { <small class="unsaved">"Not saved"</small> }
          }
          :sentence(sentence) => <span class="sentence">{sentence}</span>
        }
      </li>
    }
  </ul>
}
