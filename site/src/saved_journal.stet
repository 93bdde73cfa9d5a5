// The journal in the browser's storage, and its rescue if that's spoiled.
import storage
import ./journal { Journal, Loss, rescue }
import ./walking

const storage_key = "the-long-way-home"

live slot = storage.slot(storage_key, Journal(), on.outside_change: walking.interrupt())

pub live reading = @slot.value.reading
pub live fate = @slot.value.fate()
pub live waiting = @slot.value.waiting()
pub live is_spoiled = @slot.is_unreadable

// What the last rescue couldn't read.
pub var loss: Loss? = none

// Spoiled text stays in storage until a save succeeds, and mustn't restart the walk a second time.
var already_rescued: Text? = none

// This has to come before a change, which would replace a journal that can't be read.
pub fn catch_up() {
  @slot.read_again()
  spoiled = if @slot.is_unreadable { Storage.get(:local, storage_key) } else { none }
  if spoiled is some(text) and spoiled != @already_rescued {
    (rescued, lost) = rescue(text)
    @loss = lost
    @slot.set(rescued)
  }

  @already_rescued = spoiled
}

pub fn change(make_change: pure fn(edit Journal)) { @slot.change(make_change) }

// A tab that was frozen may show a walk that's since been replaced. The reader never asked to
// change the newer one, so then this only catches up, and returns false.
pub fn change_if_as_shown(make_change: pure fn(edit Journal)) -> Bool {
  (shown, foretold) = (copy @reading, @fate)
  catch_up()
  @slot.change(journal => {
    is_as_shown = journal.reading == shown and journal.fate() == foretold
    if is_as_shown { make_change(edit journal) }
    is_as_shown
  })
}

pub fn dismiss_loss() { @loss = none }
