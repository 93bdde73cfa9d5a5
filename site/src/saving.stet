// An evening's way into the reader's list. It's *waiting* while it's in the journal, and *kept*
// once the shelf has been saved with it. Either way it's *listed*, and until it's kept
// it's *unsaved*.
import ./evening { Evening }
import ./journal { Journal }
import ./saved_journal
import ./saved_shelf
import ./shelf { Entry }

pub live listed = saved_shelf.value.with_added(saved_journal.waiting).entries

// An earlier version's sentence isn't among these, since that version saved it.
pub live unsaved = saved_journal.waiting.filter(entry => {
  entry is :evening(_) and not saved_shelf.value.entries.has(entry)
})

pub type Listing = unlisted | unsaved | kept

pub fn listing_of(evening: Evening) -> Listing {
  if @unsaved.any(entry => entry.holds(evening)) { return :unsaved }
  if @listed.any(entry => entry.holds(evening)) { :kept } else { :unlisted }
}

// Each of the next four catches up with storage before anything else, and gives the evenings that
// are waiting another try. Any other order that matters has a comment.

// This runs as the page opens, and again if the journal is spoiled while it's open.
task resume {
  restart on saved_journal.is_spoiled

  saved_journal.catch_up()
  shelve_waiting()
}

// Returns false if the tab was out of date, and only caught up.
pub fn change_walk(change: pure fn(edit Journal)) -> Bool {
  was_changed = saved_journal.change_if_as_shown(change)
  shelve_waiting()  // This is last, as ending a walk leaves its evening waiting.
  was_changed
}

pub fn keep(evening: Evening) {
  saved_journal.catch_up()

  // The others go first, so that this one ends up on top. It's saved by itself, since there may be
  // room for it and not for them all.
  shelve_waiting()
  entry = Entry.evening(copy evening)
  if not shelve([entry]) { saved_journal.change(journal => journal.add_waiting(entry)) }
}

pub fn forget(evening: Evening) {
  saved_journal.catch_up()
  saved_journal.change(journal => journal.remove_waiting([:evening(copy evening)]))
  _ = saved_shelf.change(shelf => shelf.forget(evening))
  shelve_waiting()  // This is last, to use the room that was made without bringing this one back.
}

fn shelve_waiting() {
  entries = copy saved_journal.waiting
  if not entries.is_empty() { _ = shelve(entries) }
}

// This is the only way onto the shelf, and returns false if that couldn't be saved. An entry stops
// waiting only afterward, so full storage can't lose it.
fn shelve(entries: [Entry]) -> Bool {
  is_saved = saved_shelf.change(shelf => {
    for entry in entries { shelf.add(entry) }
  })

  if is_saved and entries.any(entry => saved_journal.waiting.has(entry)) {
    saved_journal.change(journal => journal.remove_waiting(entries))
  }

  is_saved
}
