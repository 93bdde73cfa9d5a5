// Turns scripts into the words that the reader sees. All that's told depends on the walk alone, and
// not on which passages are open.
import ./lines { Line, Script, denies, nothing_is_denied_later, true_lines }
import ./matters { Choice, Matter }
import ./outline { Passage, Topic, a_passage_ends_within_its_parent }
import ./story/scripts { script }
import ./walk { Known, Walk }

// A phrase keeps the punctuation that follows it, so that its details can unfold after that.
pub type Piece = words(Text) | phrase(passage: Passage, words: Text, punctuation: Text)

// The part of a passage's script that's true of this walk.
pub fn told(passage: Passage, walk: Walk) -> Script {
  true_part(script(passage, walk.bends), walk.known_at(passage.last_stop(walk)))
}

fn true_part(whole: Script, known: Known) -> Script {
  Script {
    summary: true_lines(whole.summary, known),
    details: true_lines(whole.details, known),
    outcome: true_lines(whole.outcome, known),
  }
}

pub fn summary(passage: Passage, walk: Walk) -> Text {
  run_on(told(passage, walk).summary).replace(" ,", ",")
}

pub fn outcome(passage: Passage, walk: Walk) -> Text { run_on(told(passage, walk).outcome) }

// Each line gives its own pieces, so that the page can mark just the ones that change.
pub fn details(passage: Passage, walk: Walk) -> List<Piece> {
  told(passage, walk).details.flat_map(line => pieces(tidy(line.text) + " ", walk))
}

// A passage's details, with every phrase in them closed.
pub fn plain_details(passage: Passage, walk: Walk) -> Text {
  tidy(details(passage, walk).map(piece => piece.text()).join(""))
}

// The whole story, folded up.
pub fn sentence(walk: Walk) -> Text { plain_details(:topic(:tale), walk) }

pub fn Piece.text(self) -> Text {
  match self {
    :words(words) => words
    :phrase(_, words, punctuation) => words + punctuation
  }
}

fn run_on(lines: [Line]) -> Text { tidy(lines.map(line => line.text).join(" ")) }

fn tidy(text: Str) -> Text { text.words().list().join(" ") }

fn pieces(text: Str, walk: Walk) -> List<Piece> {
  (before, some(rest)) = text.cut('[') else return [:words(text)]
  (name, some(after)) = rest.cut(']') else panic("a phrase has no closing bracket")
  (punctuation, remainder) = after.cut(' ')
  passage = passage_named(name)
  var found: List<Piece> = [:words(before), :phrase(passage, summary(passage, walk), punctuation)]
  found + pieces(" {remainder else ""}", walk)
}

fn passage_named(name: Str) -> Passage {
  if name.to_int() is some(number) { return :bend(number) }
  :topic(Topic.from_name(name) else panic("a phrase names no passage"))
}

// Whether `inner` is `outer`, or lies somewhere beneath it.
pub spec fn is_within(inner: Passage, outer: Passage, depth: Size) -> Bool {
  if inner == outer { return true }
  parent = inner.parent() else return false
  depth > 0 and is_within(parent, outer, depth - 1)
}

proof fn ends_within(inner: Passage, outer: Passage, depth: Size, walk: Walk) {
  require inner.exists(walk) and is_within(inner, outer, depth)
  claim outer.exists(walk) and inner.last_stop(walk) <= outer.last_stop(walk)

  if inner != outer and inner.parent() is some(parent) {
    // Each step outward ends no earlier, so the same is true of any number of steps.
    a_passage_ends_within_its_parent(inner, parent, walk)
    ends_within(parent, outer, depth - 1, walk)
  }
}

pub spec fn agree(summary_lines: [Line], detail_lines: [Line]) -> Bool {
  every above in summary_lines {
    every below in detail_lines {
      every said in above.facts {
        every fact in below.facts { not denies(said, fact) }
      }
    }
  }
}

// The first rule: a summary denies nothing that's told beneath it, at any depth.
pub proof fn summaries_agree_with_details(outer: Passage, inner: Passage, depth: Size, walk: Walk) {
  require inner.exists(walk) and is_within(inner, outer, depth)

  claim if told(outer, walk) returns above {
    if told(inner, walk) returns below {
      agree(above.summary, below.summary)
        and agree(above.summary, below.details)
        and agree(above.summary, below.outcome)
    }
  }

  ends_within(inner, outer, depth, walk)
  nothing_is_denied_later(walk, inner.last_stop(walk), outer.last_stop(walk))
}

// Half of the second rule: a decision can't rewrite a passage that ends before it.
pub proof fn later_decisions_change_nothing(passage: Passage, before: Walk, after: Walk) {
  require passage.exists(before) and identical(after.bends, before.bends)
  require every matter: Matter {
    before.stop_of(matter) > passage.last_stop(before)
      or after.decisions.get(matter) == before.decisions.get(matter)
  }

  claim if told(passage, before) returns was {
    if told(passage, after) returns now { now == was }
  }

  prove identical(
    after.known_at(passage.last_stop(after)),
    before.known_at(passage.last_stop(before)),
  )
}
