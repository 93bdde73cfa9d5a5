// What the browser keeps between visits: the walk in progress, and the shelf of evenings.
import json { Json }
import storage
import ./evening { Evening }
import ./journal { Journal, Loss, rescue }
import ./session
import ./shelf { Entry, Shelf, read_shelf, write_shelf }

const walk_key = "the-long-way-home"
const shelf_key = "the-long-way-home-evenings"

live saved_walk = storage.slot(walk_key, Journal(), on.outside_change: session.interrupt())

// Once a slot fails to save, it shows what isn't in storage, and stops hearing other tabs. So the
// shelf is read through a slot that never saves. Its area outlasts a browser that's killed.
live saved_shelf =
  storage.slot(shelf_key, Shelf(), from_text: read_shelf, to_text: write_shelf, area: :unsent)

live shelf_writer =
  storage.slot(shelf_key, Shelf(), from_text: read_shelf, to_text: write_shelf, area: :unsent)

// The shelf's unreadable lines that the reader has been told of.
data Dismissed is Json { lines: List<Text> = [] }

live dismissed = storage.slot("the-long-way-home-dismissed", Dismissed {})

pub live in_progress = @saved_walk.value.reading
pub live fate = @saved_walk.value.fate()

live waiting = @saved_walk.value.waiting()

// The reader's list has the evenings that are waiting for room, as well as those that are saved.
pub live listed = @saved_shelf.value.with_added(@waiting).entries

// An earlier version's sentence isn't among these, since that version saved it.
pub live unsaved =
  @waiting.filter(entry => entry is :evening(_) and not @saved_shelf.value.entries.has(entry))

pub live lost_evenings =
  @saved_shelf.value.unreadable.count(line => not @dismissed.value.lines.has(line))

pub var lost_from_journal: Loss? = none

// Spoiled text stays in storage until a save succeeds, and mustn't restart the walk a second time.
var already_rescued: Text? = none

// This runs as the page opens, and again if the saved walk is spoiled while it's open.
task recover {
  restart on @saved_walk.is_unreadable

  catch_up()
  shelve()
}

// This comes before every change to the journal, which would replace one that can't be read.
fn catch_up() {
  @saved_walk.read_again()
  spoiled = if @saved_walk.is_unreadable { Storage.get(:local, walk_key) } else { none }
  if spoiled is some(text) and spoiled != @already_rescued {
    (rescued, loss) = rescue(text)
    @lost_from_journal = loss
    @saved_walk.set(rescued)
  }

  @already_rescued = spoiled
}

pub fn dismiss_losses() {
  @lost_from_journal = none
  @dismissed.set(Dismissed { lines: @saved_shelf.value.unreadable })
}

// A tab that was frozen may show a walk that's since been replaced. The reader never asked to
// change the newer one, so then the tab only catches up, and this returns false.
pub fn change_walk(change: pure fn(edit Journal)) -> Bool {
  (shown, foretold) = (copy @in_progress, @fate)
  catch_up()
  was_current = @saved_walk.change(journal => {
    is_current = journal.reading == shown and journal.fate() == foretold
    if is_current { change(edit journal) }
    is_current
  })

  shelve()
  was_current
}

// The journal only lets go of an evening once the shelf is saved, so full storage can't lose one.
fn shelve() {
  entries = copy @waiting
  if not entries.is_empty() and change_shelf(shelf => shelf = shelf.with_added(entries)) {
    @saved_walk.change(journal => journal.remove_waiting(entries))
  }
}

// Changes the shelf that's in storage now, and returns false if that couldn't be saved.
fn change_shelf(change: pure fn(edit Shelf)) -> Bool {
  @saved_shelf.read_again()
  var shelf = copy @saved_shelf.value
  change(edit shelf)
  @shelf_writer.set(shelf)
  @saved_shelf.read_again()
  not @shelf_writer.has_failed
}

// It's saved by itself, since there may be room for this one and not for all that are waiting.
pub fn keep(evening: Evening) {
  catch_up()
  shelve()
  entry = Entry.evening(copy evening)
  if not change_shelf(shelf => shelf.add(entry)) {
    @saved_walk.change(journal => journal.add_waiting(entry))
  } else if @waiting.has(entry) {
    @saved_walk.change(journal => journal.remove_waiting([entry]))
  }
}

// If storage is full, it may be waiting in the journal too, and would come back from there.
pub fn forget(evening: Evening) {
  catch_up()
  @saved_walk.change(journal => journal.remove_waiting([:evening(copy evening)]))
  _ = change_shelf(shelf => shelf.forget(evening))
  shelve()
}
