// The first rule: a summary never contradicts the details beneath it.
import ../landmarks { village_stops }
import ../lines { Fact, Line, holds }
import ../matters { Matter }
import ../outline { Passage, a_passage_ends_within_its_parent }
import ../story/scripts { may_tell }
import ../telling { told }
import ../walk { Known, Standing, Walk }

// Whether two facts can't both be so. It doesn't matter which of them is the summary's.
pub spec fn denies(summary: Fact, detail: Fact) -> Bool {
  rules_out(summary, detail) or rules_out(detail, summary)
}

spec fn rules_out(first: Fact, second: Fact) -> Bool {
  match (first, second) {
    (:did(other), :did(choice)) => other.matter == choice.matter and other != choice
    (:did_not(other), :did(choice)) => other == choice
    (:undecided(matter), :did(choice)) => matter == choice.matter
    (:untouched(matter), :did(choice)) => matter == choice.matter
    (:put_off(matter), :did(choice)) => matter == choice.matter
    (:untouched(matter), :put_off(other)) => matter == other
    (:on_course, :put_off(_)) => true
    (:on_course, :astray) => true
    else => false
  }
}

// A new kind of fact can't be left out of `denies`, since any two that it allows can be so at once.
pub proof fn denies_misses_nothing(summary: Fact, detail: Fact) {
  claim denies(summary, detail)
    == not any known: Known { holds(summary, known) and holds(detail, known) }

  spec example = Known {
    neighbor: suiting(summary, detail, :neighbor),
    dog: suiting(summary, detail, :dog),
    garden: suiting(summary, detail, :garden),
    message: suiting(summary, detail, :message),
  }

  prove denies(summary, detail) or (holds(summary, example) and holds(detail, example))
}

// A way for a matter to stand that suits both facts, if there is one.
spec fn suiting(first: Fact, second: Fact, matter: Matter) -> Standing {
  if first is :did(choice) and choice.matter == matter { return :settled(choice) }
  if second is :did(choice) and choice.matter == matter { return :settled(choice) }
  if first == :untouched(matter) or second == :untouched(matter) { return :untouched }
  if first == :on_course or second == :on_course { :untouched } else { :put_off }
}

// Whether `inner` is `outer`, or lies somewhere beneath it.
pub spec fn is_within(inner: Passage, outer: Passage, depth: Size) -> Bool {
  if inner == outer { return true }
  parent = inner.parent() else return false
  depth > 0 and is_within(parent, outer, depth - 1)
}

// The only passages that go on after one that's within them has ended.
spec fn spans(outer: Passage, inner: Passage) -> Bool {
  match (outer, inner) {
    (:topic(:tale), _) => true
    (:topic(:lane), :topic(topic)) => topic.setting is :at(:gate) | :at(:bridge)
    (:topic(:hill), :bend(_)) => true
    else => false
  }
}

proof fn ends_within(inner: Passage, outer: Passage, depth: Size, walk: Walk) {
  require inner.exists(walk) and is_within(inner, outer, depth)
  claim outer.exists(walk) and inner.last_stop(walk) <= outer.last_stop(walk)
  claim inner.last_stop(walk) == outer.last_stop(walk) or spans(outer, inner)

  if inner != outer and inner.parent() is some(parent) {
    // Each step outward ends no earlier, so the same is true of any number of steps.
    a_passage_ends_within_its_parent(inner, parent, walk)
    ends_within(parent, outer, depth - 1, walk)
  }
}

// A summary may skip just one thing. The hill says "I finally called my sister" above a bend where
// "I went by", so long as a later bend does come back to her.
spec fn allows(said: Fact, fact: Fact, inner: Passage, walk: Walk) -> Bool {
  opaque
  match (said, fact, inner) {
    (:did(choice), :put_off(matter), :bend(number)) =>
      choice.matter != matter or walk.bends[number + 1..].has(matter)
    else => not denies(said, fact)
  }
}

pub spec fn agree(summary_lines: [Line], detail_lines: [Line], inner: Passage, walk: Walk) -> Bool {
  every above in summary_lines {
    every below in detail_lines {
      every said in above.facts {
        every fact in below.facts { allows(said, fact, inner, walk) }
      }
    }
  }
}

// A summary denies nothing that's told beneath it, at any depth.
pub proof fn summaries_agree_with_details(outer: Passage, inner: Passage, depth: Size, walk: Walk) {
  require inner.exists(walk) and is_within(inner, outer, depth)

  claim if told(outer, walk) returns above {
    if told(inner, walk) returns below {
      agree(above.summary, below.summary, inner, walk)
        and agree(above.summary, below.details, inner, walk)
        and agree(above.summary, below.outcome, inner, walk)
    }
  }

  // Either both are told from the same stop, or the outer one is among the three that go on longer.
  ends_within(inner, outer, depth, walk)
  facts_agree(outer, inner, walk)
}

proof fn facts_agree(outer: Passage, inner: Passage, walk: Walk) {
  require inner.exists(walk)
  require inner.last_stop(walk) == outer.last_stop(walk) or spans(outer, inner)
  claim every said: Fact {
    every fact: Fact {
      if may_tell(outer, said)
          and may_tell(inner, fact)
          and holds(said, walk.known_at(outer.last_stop(walk)))
          and holds(fact, walk.known_at(inner.last_stop(walk))) {
        allows(said, fact, inner, walk)
      }
    }
  }
}

// The main proof only compares a passage with those beneath it. These last two hold between any
// stops, so they add something about passages that follow one another. No other proof needs them.

// No later line denies a decision that has been told, or calls a matter untouched once it has been
// put off.
pub proof fn nothing_is_denied_later(walk: Walk, earlier: Int, later: Int) {
  require earlier <= later
  claim every summary: Fact {
    every detail: Fact {
      if holds(summary, walk.known_at(later)) and holds(detail, walk.known_at(earlier)) {
        if detail is :did(_) or (summary is :untouched(_) and detail is :put_off(_)) {
          not denies(summary, detail)
        }
      }
    }
  }
}

// From a matter's own place on, the whole village tells it the same way. Only a bend changes that.
pub proof fn the_village_agrees(walk: Walk, matter: Matter, earlier: Int, later: Int) {
  require matter.place <= earlier <= later < village_stops
  claim walk.standing(matter, earlier) == walk.standing(matter, later)
}
