// A walk as it stood at home: its decisions, its bends, and which passages had ever been opened.
import json { Json }
import ./matters { Matter }
import ./reading { Reading }
import ./telling

// Nothing is open in it, so how a walk was left folded doesn't make it a different evening.
pub type Evening { pub readonly reading: Reading }
  claim @reading.walk.is_home() and @reading.opened.is_empty()

pub Evening is Json

pub fn Evening.of(reading: Reading) -> Evening? {
  claim (result is not none) == reading.walk.is_home()
  claim if result is some(evening) {
    identical(evening.reading.walk, reading.walk) and identical(evening.reading.seen, reading.seen)
  }

  if not reading.walk.is_home() { return none }
  Evening { reading: reading.with_open(Set()) }
}

pub fn Evening.sentence(self) -> Text { telling.sentence(@reading.walk) }

pub fn Evening.tally(self) -> Text {
  passages = @reading.seen.count(passage => passage != :topic(:tale))
  "{@reading.walk.decisions.size} of {Matter.all.size} decisions, {passages.with_noun("passage")}"
}
