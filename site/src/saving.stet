// What the browser keeps between visits: the walk in progress, and the shelf of evenings.
import json { Json }
import storage
import ./evening { Evening }
import ./journal { Journal, Loss, rescue }
import ./session
import ./shelf { Shelf, read_shelf, write_shelf }

const walk_key = "the-long-way-home"

live saved_walk = storage.slot(walk_key, Journal(), on.outside_change: session.interrupt())

// This area outlasts a browser that's killed.
live saved_shelf = storage.slot(
  "the-long-way-home-evenings",
  Shelf(),
  from_text: read_shelf,
  to_text: write_shelf,
  area: :unsent,
)

// The shelf's unreadable lines that the reader has been told of.
data Dismissed is Json { lines: List<Text> = [] }

live dismissed = storage.slot("the-long-way-home-dismissed", Dismissed {})

pub live in_progress = @saved_walk.value.reading
pub live kept = @saved_shelf.value.entries

pub live lost_evenings =
  @saved_shelf.value.unreadable.count(line => not @dismissed.value.lines.has(line))

pub var lost_from_journal: Loss? = none

// Spoiled text stays in storage until a save succeeds, and mustn't restart the walk a second time.
var already_rescued: Text? = none

// This runs as the page opens, and again if the saved walk is spoiled while it's open.
task recover {
  restart on @saved_walk.is_unreadable

  catch_up()
  shelve()
}

// This comes before every change to the journal, which would replace one that can't be read.
fn catch_up() {
  @saved_walk.read_again()
  spoiled = if @saved_walk.is_unreadable { Storage.get(:local, walk_key) } else { none }
  if spoiled is some(text) and spoiled != @already_rescued {
    (rescued, loss) = rescue(text)
    @lost_from_journal = loss
    @saved_walk.set(rescued)
  }

  @already_rescued = spoiled
}

pub fn dismiss_losses() {
  @lost_from_journal = none
  @dismissed.set(Dismissed { lines: @saved_shelf.value.unreadable })
}

// A tab that was frozen may show a walk that's since been replaced. The reader never asked to
// change the newer one, so then the tab only catches up, and this returns false.
pub fn change_walk(change: pure fn(edit Journal)) -> Bool {
  shown = copy @in_progress
  catch_up()
  was_current = @saved_walk.change(journal => {
    is_current = journal.reading == shown
    if is_current { change(edit journal) }
    is_current
  })

  shelve()
  was_current
}

// The journal only lets go of an evening once the shelf is saved, so full storage can't lose one.
fn shelve() {
  waiting = @saved_walk.value.unshelved()
  if waiting.is_empty() { return }
  @saved_shelf.change(shelf => {
    for entry in waiting { shelf.keep(entry) }
  })

  if not @saved_shelf.has_failed { @saved_walk.change(journal => journal.hand_over(waiting)) }
}

pub fn keep(evening: Evening) {
  @saved_shelf.change(shelf => shelf.keep(:evening(copy evening)))
}

// If storage is full, it may be waiting in the journal too, and would come back from there.
pub fn forget(evening: Evening) {
  catch_up()
  @saved_walk.change(journal => journal.hand_over([:evening(copy evening)]))
  @saved_shelf.change(shelf => shelf.forget(evening))
  shelve()
}
