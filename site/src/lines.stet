// The story is written as lines, each of which lists the facts that it takes to be so. A line is
// only told where its facts hold, which is what keeps summaries and details in agreement.
import ./landmarks { village_stops }
import ./matters { Choice, Matter }
import ./walk { Known, Walk }

pub type Fact =
  | did(Choice)
  | did_not(Choice)
  | undecided(Matter)  // It's untouched or put off.
  | untouched(Matter)  // It's neither decided nor hurried past.
  | put_off(Matter)    // It was hurried past, and isn't decided yet.
  | astray             // Something is put off.
  | on_course          // Nothing is put off.

pub data Line { facts: List<Fact>, text: Text }

// All that a passage could say. In its details, a name in square brackets, as in "First I [gate].",
// stands for that passage's summary. The outcome is what came of a decision.
pub data Script { summary: List<Line>, details: List<Line>, outcome: List<Line> = [] }

pub fn always(text: Str) -> Line { Line { facts: [], text } }

pub fn when(fact: Fact, text: Str) -> Line { Line { facts: [fact], text } }

pub fn when_both(first: Fact, second: Fact, text: Str) -> Line {
  Line { facts: [first, second], text }
}

// Adds a fact to each of the lines.
pub fn only_when(fact: Fact, lines: [Line]) -> List<Line> {
  lines.map(line => Line { facts: line.facts + [fact], text: line.text })
}

pub fn holds(fact: Fact, known: Known) -> Bool {
  match fact {
    :did(choice) => known.about(choice.matter) == :settled(choice)
    :did_not(choice) => known.about(choice.matter) != :settled(choice)
    :undecided(matter) => known.about(matter) is not :settled(_)
    :untouched(matter) => known.about(matter) == :untouched
    :put_off(matter) => known.about(matter) == :put_off
    :astray => Matter.all.any(matter => known.about(matter) == :put_off)
    :on_course => Matter.all.all(matter => known.about(matter) != :put_off)
  }
}

// What the facts mean, in terms of what the walker did. The other proofs take `holds` at its word.
pub proof fn facts_mean_what_they_say(walk: Walk, stop: Int) {
  spec known = walk.known_at(stop)
  claim every choice: Choice {
    holds(:did(choice), known) == was_done(choice, walk, stop)
      and holds(:did_not(choice), known) != was_done(choice, walk, stop)
  }

  claim every matter: Matter {
    holds(:undecided(matter), known) != was_decided(matter, walk, stop)
      and holds(:put_off(matter), known) == was_put_off(matter, walk, stop)
      and holds(:untouched(matter), known)
        != (was_decided(matter, walk, stop) or was_put_off(matter, walk, stop))
  }

  claim holds(:astray, known) == any matter: Matter { was_put_off(matter, walk, stop) }
  claim holds(:on_course, known) != holds(:astray, known)
}

// A decision is made the last time that the lane comes to its matter.
spec fn was_decided(matter: Matter, walk: Walk, stop: Int) -> Bool {
  walk.decisions.has(matter)
    and matter.place <= stop
    and every number, other in walk.bends { other != matter or village_stops + number <= stop }
}

spec fn was_done(choice: Choice, walk: Walk, stop: Int) -> Bool {
  was_decided(choice.matter, walk, stop) and walk.decisions.get(choice.matter) == choice
}

spec fn was_put_off(matter: Matter, walk: Walk, stop: Int) -> Bool {
  walk.bends.has(matter) and matter.place <= stop and not was_decided(matter, walk, stop)
}

pub fn true_lines(lines: [Line], known: Known) -> List<Line> {
  claim every line in result {
    every fact in line.facts { holds(fact, known) }
  }

  claim every line in lines {
    if line.facts.all(fact => holds(fact, known)) { result.has(line) }
  }

  lines.filter(line => line.facts.all(fact => holds(fact, known)))
}
