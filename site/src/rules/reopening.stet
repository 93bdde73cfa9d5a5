// The second rule: closing and reopening a passage restores the same text, unless an earlier
// decision has changed it.
import ../landmarks { village_stops }
import ../matters { Matter }
import ../outline { Passage }
import ../reading { Reading }
import ../telling { outcome, summary, told }
import ../walk { Walk }

// Whether all that was decided or hurried past, between the two walks, lay beyond this stop.
pub spec fn differs_only_beyond(stop: Int, before: Walk, after: Walk) -> Bool {
  after.bends.size >= before.bends.size
    and after.bends[..before.bends.size] == before.bends
    and (every matter in after.bends[before.bends.size..] { before.stop_of(matter) > stop })
    and every matter: Matter {
      before.stop_of(matter) > stop or after.decisions.get(matter) == before.decisions.get(matter)
    }
}

// No number of decisions and hurries can rewrite a passage that ends before them.
pub proof fn what_comes_later_changes_nothing(passage: Passage, before: Walk, after: Walk) {
  require passage.exists(before) and differs_only_beyond(passage.last_stop(before), before, after)

  claim if told(passage, before) returns was {
    if told(passage, after) returns now { now == was }
  }

  claim if summary(passage, before) returns was {
    if summary(passage, after) returns now { now == was }
  }

  claim if outcome(passage, before) returns was {
    if outcome(passage, after) returns now { now == was }
  }

  prove after.bends == before.bends or passage.last_stop(before) < before.home() - 1
  prove passage.last_stop(after) == passage.last_stop(before)
  prove identical(
    after.known_at(passage.last_stop(after)),
    before.known_at(passage.last_stop(before)),
  )
}

// Whether the reading is as it was, once an open passage has been closed and opened again.
pub fn reopening_restores(before: Reading, passage: Passage) -> ProofOnly<Bool> {
  require before.opened.has(passage) and passage.exists(before.walk)
  claim result

  var after = copy before
  after.close(passage)
  after.open(passage)
  proof_only(
    identical(after.walk, before.walk)
      and every other: Passage { after.opened.has(other) == before.opened.has(other) },
  )
}
