// A list of evenings. It's saved apart from the walk in progress, with one evening to a line, so
// that damage to the walk or to one evening reaches no other.
import json { Json }
import ./evening { Evening }

// An earlier version saved only the sentence.
pub type Entry = evening(Evening) | sentence(Text)
pub Entry is Json

pub fn Entry.holds(self, evening: Evening) -> Bool { self is :evening(held) and held == evening }

pub type Shelf {
  pub readonly entries: List<Entry>,
  // These lines are saved again as they are, in case another version can read them.
  pub readonly unreadable: List<Text>,
}
  // Only forgetting loses an evening. This binds a method that's added later too.
  claim every method except [forget] {
    every entry in old @entries { @entries.has(entry) }
  }
  claim every method { @unreadable == old @unreadable }

pub Shelf is Json

pub fn Shelf.new() -> Shelf { Shelf { entries: [], unreadable: [] } }

// The newest comes first, and a repeat moves to the top.
pub fn Shelf.add(edit self, entry: Entry) {
  claim @entries == [entry] + (old @entries).filter(other => other != entry)

  @entries = [entry] + @entries.filter(other => other != entry)
}

// The shelf as it would be with each of these added in turn.
pub fn Shelf.with_added(self, entries: [Entry]) -> Shelf {
  claim every entry in @entries { result.entries.has(entry) }
  tested claim every entry in entries { result.entries.has(entry) }
  tested claim every entry in result.entries { @entries.has(entry) or entries.has(entry) }
  claim result.unreadable == @unreadable

  var shelf = copy self
  for entry in entries {
    invariant every other in @entries { shelf.entries.has(other) }

    shelf.add(entry)
  }

  shelf
}

pub fn Shelf.forget(edit self, evening: Evening) {
  claim every entry in @entries { entry != :evening(evening) }
  claim every entry in old @entries { entry == :evening(evening) or @entries.has(entry) }

  forgotten = Entry.evening(evening)
  @entries.retain(entry => entry != forgotten)
}

pub fn write_shelf(shelf: Shelf) -> Text {
  (shelf.entries.map(entry => json.encode(entry)) + shelf.unreadable).join("\n")
}

pub fn read_shelf(text: Str) -> Shelf? {
  var shelf = Shelf()
  for line in text.lines() {
    match json.try_decode<Entry>(line) {
      some(entry) => shelf.entries.push(entry)
      none => shelf.unreadable.push(line)
    }
  }

  shelf
}
