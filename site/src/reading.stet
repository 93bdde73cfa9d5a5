// The reader's side of the walk: which passages are open, and how opening them moves the walker.
// A request that makes no sense on this walk does nothing.
import json { Json }
import ./matters { Choice, Matter }
import ./outline { Passage, Topic, crossroads, notices, passage_at }
import ./walk { Walk, bent_on_the_way, may_follow }

pub type Reading {
  pub readonly walk: Walk,
  // A passage stays in here while one around it is closed, so it's still open when that reopens.
  pub readonly opened: Set<Passage>,
  pub readonly seen: Set<Passage>,
}
  claim every passage in @opened { @seen.has(passage) }
  claim every passage in @seen { passage.exists(@walk) }
  // Apart from the message, the walker has noticed just what the reader has been shown.
  claim @walk.noticed.has(:neighbor) == @seen.has(:topic(:neighbor))
  claim @walk.noticed.has(:dog) == @seen.has(:topic(:dog))
  claim @walk.noticed.has(:garden) == @seen.has(:topic(:plot))
  // These bind every method, including one that's added later.
  claim every method { may_follow(old @walk, @walk) }
  claim every method {
    every passage in old @seen { @seen.has(passage) }
  }
  claim every method except [open] { identical(@walk.noticed, old @walk.noticed) }
  claim every method except [choose] { identical(@walk.decisions, old @walk.decisions) }
  claim every method except [open, walk_to, face] { @walk.bends == old @walk.bends }

pub Reading is Json

pub fn Reading.new() -> Reading { Reading { walk: Walk(), opened: Set(), seen: Set() } }

// The folded reading that has shown these passages of a walk, unless that breaks its rules.
pub fn Reading.of(walk: Walk, seen: Set<Passage>) -> Reading? {
  claim if result is some(reading) {
    identical(reading.walk, walk) and identical(reading.seen, seen)
  }

  is_possible = seen.all(passage => passage.exists(walk))
    and walk.noticed.has(:neighbor) == seen.has(:topic(:neighbor))
    and walk.noticed.has(:dog) == seen.has(:topic(:dog))
    and walk.noticed.has(:garden) == seen.has(:topic(:plot))
  if is_possible { Reading { walk, opened: Set(), seen } } else { none }
}

// The same reading with just these passages open, leaving out any that have never been.
pub fn Reading.with_open(self, passages: Set<Passage>) -> Reading {
  claim identical(result.walk, @walk) and identical(result.seen, @seen)
  claim every passage: Passage {
    result.opened.has(passage) == (passages.has(passage) and @seen.has(passage))
  }

  Reading { ..self, opened: passages.intersection(@seen) }
}

// Opening a passage for the first time takes the walker there. After that it's only remembering, as
// it is from home, unless the passage shows them something that they'll have to face.
pub fn Reading.open(edit self, passage: Passage) {
  spec before = old self
  spec stays_home = before.walk.is_home() and notices(passage) is none
  claim if passage.exists(before.walk) and not before.seen.has(passage) and not stays_home {
    @walk.position == passage.first_stop(before.walk)
      and bent_on_the_way(@walk.position, before.walk, @walk)
  } else {
    identical(@walk, before.walk)
  }

  // Reading never costs the walker their place at home, unless it gives them something to face.
  claim if before.walk.is_home() {
    @walk.bends == before.walk.bends
      and (@walk.is_home() or any matter: Matter { @walk.is_avoiding(matter) })
  }

  // The walker notices just what this passage shows.
  claim every matter: Matter {
    @walk.noticed.has(matter)
      == (before.walk.noticed.has(matter)
        or (notices(passage) == matter and not before.seen.has(passage)))
  }

  claim if passage.exists(before.walk) { @opened.has(passage) }
  claim every other: Passage {
    other == passage
      or (@opened.has(other) == before.opened.has(other)
        and @seen.has(other) == before.seen.has(other))
  }

  if not passage.exists(@walk) { return }
  is_merely_read = @walk.is_home() and notices(passage) is none
  if not @seen.has(passage) and not is_merely_read {
    @walk.go(passage.first_stop(@walk))
    if notices(passage) is some(matter) { @walk.notice(matter) }
  }

  @seen.add(passage)
  @opened.add(passage)
}

pub fn Reading.close(edit self, passage: Passage) {
  claim identical(self, Reading { ..old self, opened: @opened })
  claim every other: Passage {
    @opened.has(other) == (other != passage and (old @opened).has(other))
  }

  @opened.swap_remove(passage)
}

// Takes the walker to a stop, and opens the passage for wherever that turns out to be.
pub fn Reading.walk_to(edit self, stop: Int) {
  claim if 0 <= stop <= (old @walk).home() {
    @walk.position == stop and bent_on_the_way(stop, old @walk, @walk)
  } else {
    identical(self, old self)
  }

  claim if 0 <= stop <= (old @walk).home() {
    opens_the_way_to(passage_at(stop, @walk), old self, self)
  }

  if not 0 <= stop <= @walk.home() { return }
  @walk.go(stop)
  @show(passage_at(stop, @walk))
}

pub fn Reading.face(edit self, matter: Matter) {
  spec before = old @walk
  claim if before.is_avoiding(matter) {
    @walk.position == @walk.stop_of(matter)
      and bent_on_the_way(before.stop_of(matter), before, @walk)
  } else {
    identical(self, old self)
  }

  // So the reader can always get to the choices about whatever is being avoided.
  claim if before.is_avoiding(matter) {
    opens_the_way_to(crossroads(matter, @walk), old self, self)
  }

  if not @walk.is_avoiding(matter) { return }
  @walk.go(@walk.stop_of(matter))
  @show(crossroads(matter, @walk))
}

// Whether the passage and those around it were opened, and no other was opened or closed.
spec fn opens_the_way_to(passage: Passage, before: Reading, after: Reading) -> Bool {
  every other: Passage {
    after.opened.has(other) == (before.opened.has(other) or passage.is_reached_by(other))
  }
}

fn Reading.show(edit self, passage: Passage) {
  proved require passage.exists(@walk)
  proved require every outer: Passage {
    if passage.is_reached_by(outer) and notices(outer) is some(matter) { @walk.noticed.has(matter) }
  }

  claim opens_the_way_to(passage, old self, self)

  path = passage.path()
  prove every outer in path { outer.exists(@walk) }
  for at, outer in path {
    invariant every other: Passage {
      @opened.has(other) == ((old @opened).has(other) or path[..at].has(other))
        and @seen.has(other) == ((old @seen).has(other) or path[..at].has(other))
    }

    @seen.add(outer)
    @opened.add(outer)
  }
}

// The walker comes to where a first decision is made, unless that would mean hurrying past another.
pub fn Reading.choose(edit self, choice: Choice) {
  spec before = old @walk
  claim if before.noticed.has(choice.matter) { @walk.decisions.get(choice.matter) == choice }
  claim every other: Matter {
    other == choice.matter or @walk.decisions.get(other) == before.decisions.get(other)
  }

  claim identical(self, Reading { ..old self, walk: @walk })

  if not @walk.noticed.has(choice.matter) { return }
  stop = @walk.stop_of(choice.matter)
  if @walk.is_avoiding(choice.matter) and @walk.in_the_way(stop).is_empty() { @walk.go(stop) }
  @walk.decide(choice)
}

// Closes just the phrases of the sentence itself, so each one reopens as it was left.
pub fn Reading.fold(edit self) {
  claim identical(self, Reading { ..old self, opened: @opened }) and @is_folded()
  claim every passage: Passage {
    @opened.has(passage)
      == ((old @opened).has(passage) and passage.parent() != Passage.topic(:tale))
  }

  for topic in Topic.all {
    if topic.parent == Topic.tale { @close(:topic(topic)) }
  }
}

pub fn Reading.is_folded(self) -> Bool {
  Topic.all.all(topic => topic.parent != Topic.tale or not @opened.has(:topic(topic)))
}
