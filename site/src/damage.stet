// What was saved and can't be read, leaving out what the reader has dismissed.
import json { Json }
import storage
import ./saved_journal
import ./saved_shelf

// A rescue replaces a spoiled journal, but the shelf's unreadable lines stay in storage. So those
// that have been dismissed are saved too.
data Dismissed is Json { lines: List<Text> = [] }

live dismissed = storage.slot("the-long-way-home-dismissed", Dismissed {})

live lost_from_shelf =
  saved_shelf.value.unreadable.count(line => not @dismissed.value.lines.has(line))

live lost_from_journal = if saved_journal.loss == :evening { 1 } else { 0 }

pub live lost_evenings = @lost_from_shelf + @lost_from_journal
pub live is_walk_lost = saved_journal.loss == :walk

pub fn dismiss() {
  saved_journal.dismiss_loss()
  @dismissed.set(Dismissed { lines: saved_shelf.value.unreadable })
}
