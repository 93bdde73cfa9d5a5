// What the browser saves of the walk in progress, along with the evenings that wait for the shelf.
import json { Json }
import ./evening { Evening }
import ./matters { Matter }
import ./reading { Reading }
import ./shelf { Entry }

pub type Journal {
  pub readonly reading: Reading = Reading(),
  // A landmark, or something newly noticed, can take the walker away from home, with this evening.
  last_at_home: Evening? = none,
  // An ended walk's evening waits here until the shelf has been saved with it, and so does a link's
  // that there was no room to keep. The oldest is first.
  waiting_entries: List<Entry> = [],
  // An earlier version saved only sentences: its list, newest first, and this walk's own.
  waiting_sentences: List<Text> = [],
  left_home_with: Text? = none,
}
  // Nothing is dropped while it waits for the shelf, whatever the method.
  claim every method except [remove_waiting] {
    every entry in (old self).waiting() { @waiting().has(entry) }
  }

pub Journal is Json {
  waiting_entries as "finished", waiting_sentences as "evenings"
}

pub fn Journal.new() -> Journal { Journal {} }

// What's still to go on the shelf, oldest first.
pub fn Journal.waiting(self) -> List<Entry> {
  @waiting_sentences.reversed().map(sentence => Entry.sentence(sentence)) + @waiting_entries
}

pub fn Journal.add_waiting(edit self, entry: Entry) {
  claim identical(@reading, old @reading) and @homecoming() == (old self).homecoming()
  claim @waiting().last() == entry

  if @waiting_entries.last() != entry { @waiting_entries.push(entry) }
}

pub fn Journal.remove_waiting(edit self, entries: [Entry]) {
  claim identical(@reading, old @reading) and @homecoming() == (old self).homecoming()
  claim every entry in (old self).waiting() { entries.has(entry) or @waiting().has(entry) }

  @waiting_sentences.retain(sentence => not entries.has(:sentence(sentence)))
  @waiting_entries.retain(entry => not entries.has(entry))
}

// The walk as it was when the walker was last at home, if they ever were.
fn Journal.homecoming(self) -> Entry? {
  claim if Evening.of(@reading) is some(evening) { result == Entry.evening(evening) }

  if Evening.of(@reading) is some(evening) { return :evening(evening) }
  if @last_at_home is some(evening) { :evening(evening) } else { :sentence(try @left_home_with) }
}

// What would become of the walk if it ended now. One that's short of home has nothing in its way.
pub type Fate = lost | lost_short_of_home | kept | kept_as_last_at_home

pub fn Journal.fate(self) -> Fate {
  walk = @reading.walk
  if walk.is_home() { return :kept }
  if @homecoming() is not none { return :kept_as_last_at_home }
  if Matter.all.any(matter => walk.is_avoiding(matter)) { :lost } else { :lost_short_of_home }
}

spec fn meets_its_fate(before: Journal, after: Journal) -> Bool {
  match before.fate() {
    :lost | :lost_short_of_home =>
      before.homecoming() is none and after.waiting() == before.waiting()
    :kept => Evening.of(before.reading) is some(tonight)
      and after.waiting().last() == Entry.evening(tonight)
    :kept_as_last_at_home => not before.reading.walk.is_home()
      and before.homecoming() is some(latest)
      and after.waiting().last() == latest
  }
}

pub fn Journal.take_step(edit self, step: pure fn(edit Reading)) {
  // Only being at home can replace the evening that the walker came home with.
  claim @reading.walk.is_home() or @homecoming() == (old self).homecoming()

  before = Evening.of(@reading)
  step(edit @reading)

  // This is also what's rescued if the walk is spoiled, so it keeps up with what's read at home.
  if before is some(evening) { @last_at_home = Evening.of(@reading) else evening }
}

// A walk that got home leaves its evening behind.
pub fn Journal.start_over(edit self) {
  claim meets_its_fate(old self, self)

  if @homecoming() is some(latest) { @waiting_entries.push(latest) }
  @reading = Reading()
  @last_at_home = none
  @left_home_with = none
}

// The copy is folded as a finished walk is, so what's inside each phrase is ready to be read.
pub fn Journal.walk_on_from(edit self, evening: Evening) {
  claim meets_its_fate(old self, self)
  claim identical(@reading.walk, evening.reading.walk) and @reading.is_folded()
  claim identical(@reading.seen, evening.reading.seen)

  @start_over()
  @reading = evening.reading.with_open(evening.reading.seen)
  @reading.fold()
}

pub type Loss = walk | evening

// All that's still legible in a journal that can't be read whole, and what was lost. A walk that's
// lost ends as if it had been started over.
pub fn rescue(text: Str) -> (Journal, Loss) {
  saved = json.try_decode<Map<Text, json.RawJson>>(text) else return (Journal(), :walk)
  reading = legible<Reading>(saved, "reading")
  var journal = Journal {
    reading: reading else Reading(),
    last_at_home: legible<Evening>(saved, "last_at_home"),
    waiting_entries: legible_items<Entry>(saved, "finished"),
    waiting_sentences: legible_items<Text>(saved, "evenings"),
    left_home_with: legible<Text>(saved, "left_home_with"),
  }

  if reading is not none { return (journal, :evening) }
  journal.start_over()
  (journal, :walk)
}

fn legible<T: Json + Owned>(saved: Map<Text, json.RawJson>, name: Str) -> T? {
  json.try_decode<T>((try saved.get(name)).text())
}

fn legible_items<T: Json + Owned>(saved: Map<Text, json.RawJson>, name: Str) -> List<T> {
  items = legible<List<json.RawJson>>(saved, name) else return []
  items.filter_map(item => json.try_decode<T>(item.text()))
}
