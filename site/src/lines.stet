// The story is written as lines, each of which lists the facts that it takes to be so. A line is
// only told where its facts hold, which is what keeps summaries and details in agreement.
import ./matters { Choice, Matter, village_stops }
import ./walk { Walk }

pub type Fact =
  | did(Choice)
  | did_not(Choice)
  | undecided(Matter)  // It's untouched or put off.
  | untouched(Matter)  // It's neither decided nor hurried past.
  | put_off(Matter)    // It was hurried past, and isn't decided yet.
  | astray             // Something is put off.
  | on_course          // Nothing is put off.

pub data Line { facts: List<Fact>, text: Text }

// All that a passage could say. In its details, a name in square brackets, as in "First I [gate].",
// stands for that passage's summary. The outcome is what came of a decision.
pub data Script { summary: List<Line>, details: List<Line>, outcome: List<Line> = [] }

pub fn always(text: Str) -> Line { Line { facts: [], text } }

pub fn when(fact: Fact, text: Str) -> Line { Line { facts: [fact], text } }

pub fn when_both(first: Fact, second: Fact, text: Str) -> Line {
  Line { facts: [first, second], text }
}

// Adds a fact to each of the lines.
pub fn only_when(fact: Fact, lines: [Line]) -> List<Line> {
  lines.map(line => Line { facts: line.facts + [fact], text: line.text })
}

pub fn holds(fact: Fact, walk: Walk, stop: Int) -> Bool {
  match fact {
    :did(choice) => walk.standing(choice.matter, stop) == :settled(choice)
    :did_not(choice) => walk.standing(choice.matter, stop) != :settled(choice)
    :undecided(matter) => walk.standing(matter, stop) is not :settled(_)
    :untouched(matter) => walk.standing(matter, stop) == :untouched
    :put_off(matter) => walk.standing(matter, stop) == :put_off
    :astray => Matter.all.any(matter => walk.standing(matter, stop) == :put_off)
    :on_course => Matter.all.all(matter => walk.standing(matter, stop) != :put_off)
  }
}

// The lines that are true of the walk when the story has got as far as this stop.
pub fn true_lines(lines: [Line], walk: Walk, stop: Int) -> List<Line> {
  claim every line in result {
    every fact in line.facts { holds(fact, walk, stop) }
  }

  claim every line in lines {
    if line.facts.all(fact => holds(fact, walk, stop)) { result.has(line) }
  }

  lines.filter(line => line.facts.all(fact => holds(fact, walk, stop)))
}

// Whether a summary's fact denies something that a detail says has happened.
pub spec fn denies(summary: Fact, detail: Fact) -> Bool {
  match (summary, detail) {
    (:did(other), :did(choice)) => other.matter == choice.matter and other != choice
    (:did_not(other), :did(choice)) => other == choice
    (:undecided(matter), :did(choice)) => matter == choice.matter
    (:untouched(matter), :did(choice)) => matter == choice.matter
    (:put_off(matter), :did(choice)) => matter == choice.matter
    (:untouched(matter), :put_off(other)) => matter == other
    else => false
  }
}

// What has happened stays so, however much further the story goes.
pub proof fn nothing_is_denied_later(walk: Walk, earlier: Int, later: Int) {
  require earlier <= later
  claim every summary: Fact {
    every detail: Fact {
      if holds(summary, walk, later) and holds(detail, walk, earlier) {
        not denies(summary, detail)
      }
    }
  }
}

// Only a bend can change how a matter stands once its own place has been told.
pub proof fn the_village_agrees(walk: Walk, matter: Matter, earlier: Int, later: Int) {
  require matter.place <= earlier <= later < village_stops
  claim walk.standing(matter, earlier) == walk.standing(matter, later)
}
