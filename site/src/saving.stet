// What the browser keeps between visits: the walk in progress, and the shelf of evenings.
import storage
import ./journal { Journal }
import ./session
import ./shelf { Shelf, read_shelf, write_shelf }

live saved_walk =
  storage.slot("the-long-way-home", Journal(), on.outside_change: session.follow_other_tab())

// This area outlasts a browser that's killed.
live saved_shelf = storage.slot(
  "the-long-way-home-evenings",
  Shelf(),
  from_text: read_shelf,
  to_text: write_shelf,
  area: :unsent,
)

pub live in_progress = @saved_walk.value.reading
pub live kept = @saved_shelf.value.entries

task shelve_on_arrival { shelve() }

// A tab that was frozen may show a walk that's since been replaced. The reader never asked to
// change the newer one, so then the tab only catches up, and this returns false.
pub fn change_walk(change: pure fn(edit Journal)) -> Bool {
  shown = copy @in_progress
  @saved_walk.change(journal => {
    is_current = journal.reading == shown
    if is_current { change(edit journal) }
    is_current
  })
}

// The journal only lets go of an evening once the shelf is saved, so full storage can't lose one.
pub fn shelve() {
  waiting = @saved_walk.change(journal => journal.unshelved())
  @saved_shelf.change(shelf => {
    for entry in waiting { shelf.keep(entry) }
  })

  if not @saved_shelf.has_failed { @saved_walk.change(journal => journal.hand_over(waiting)) }
}
