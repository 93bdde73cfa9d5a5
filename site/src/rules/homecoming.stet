// The fourth rule: at home, the story folds back to one changed sentence. The sentence is made of
// the summaries of the passages that lie directly in the tale.
import ../journal { Journal }
import ../lines { Fact, Script, holds }
import ../matters { Choice }
import ../outline { Passage }
import ../reading { Reading }
import ../telling { told }
import ../walk { Walk }

// Whether deciding each matter, in whichever way, gets the walker home with the story folded and no
// further bend.
pub fn deciding_leads_home(
  before: Reading,
  neighbor: Choice,
  dog: Choice,
  garden: Choice,
  message: Choice,
) -> Bool {
  require neighbor.matter == :neighbor and dog.matter == :dog
  require garden.matter == :garden and message.matter == :message
  claim result

  var after = copy before
  after.choose(neighbor)
  after.choose(dog)
  after.choose(garden)
  after.choose(message)
  after.walk_to(after.walk.home())
  after.fold()
  after.walk.is_home() and after.is_folded() and after.walk.bends == before.walk.bends
}

// Whether a passage that's read while staying at home is in the evening that's kept, along with all
// that was read before it, wherever the walker goes next.
pub fn what_is_read_at_home_is_kept(before: Journal, passage: Passage, stop: Int) -> Bool {
  require before.reading.walk.is_home() and passage.exists(before.reading.walk)
  claim result

  var after = copy before
  after.take_step(reading => reading.open(passage))
  has_stayed = after.reading.walk.is_home()
  spec read = after.reading
  prove read.seen.has(passage)
  prove every other in before.reading.seen { read.seen.has(other) }
  after.take_step(reading => reading.walk_to(stop))
  prove every other in read.seen { after.reading.seen.has(other) }
  spec last = after.reading
  after.start_over()
  some(:evening(kept)) = after.waiting().last() else return false

  // The evening is the latest of the three readings that was at home.
  prove if last.walk.is_home() { kept.reading.seen == last.seen }
  prove if not last.walk.is_home() and has_stayed { kept.reading.seen == read.seen }
  prove if not last.walk.is_home() and not has_stayed { kept.reading.seen == before.reading.seen }
  (kept.reading.seen.has(passage) or not has_stayed)
    and before.reading.seen.all(other => kept.reading.seen.has(other))
}

// Whether going home keeps a walk that the reader is advised to take home first.
pub fn going_home_first_keeps_it(before: Journal) -> Bool {
  require before.fate() == :lost_short_of_home
  claim result

  var after = copy before
  after.take_step(reading => reading.walk_to(reading.walk.home()))
  after.fate() == :kept
}

spec fn says(phrase: Script, fact: Fact) -> Bool {
  any line in phrase.summary { line.facts.has(fact) }
}

// The walk begins with "did not listen to my sister’s message, and walked home", and neither of
// those is left by the end.
pub proof fn the_sentence_has_changed(walk: Walk) {
  require walk.is_home()
  claim if told(:topic(:stile), walk) returns stile { not says(stile, :untouched(:message)) }
  claim if told(:topic(:home), walk) returns home {
    not says(home, :astray) and not says(home, :undecided(:message))
  }

  claim if told(:topic(:home), walk) returns home {
    walk.decisions.get(:message) is some(choice) and says(home, :did(choice))
  }

  prove holds(:on_course, walk.known_at(walk.home()))
  prove not holds(:astray, walk.known_at(walk.home()))
  prove not holds(:undecided(:message), walk.known_at(walk.home()))
}

// A decision is told by the hill if it was made at a bend, and otherwise where its matter lies.
pub proof fn the_sentence_tells_each_decision(walk: Walk, choice: Choice) {
  require walk.decisions.get(choice.matter) == choice

  spec is_late = walk.bends.has(choice.matter)
  claim if is_late {
    if told(:topic(:hill), walk) returns hill { says(hill, :did(choice)) }
  }

  claim if not is_late and choice.matter == :message {
    if told(:topic(:stile), walk) returns stile { says(stile, :did(choice)) }
  }

  claim if not is_late and choice.matter != :message {
    if told(:topic(:lane), walk) returns lane { says(lane, :did(choice)) }
  }

  prove if is_late { holds(:did(choice), walk.known_at(walk.home() - 1)) }
}
