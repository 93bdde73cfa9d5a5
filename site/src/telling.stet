// Turns scripts into the words that the reader sees. All that's told depends on the walk alone, and
// not on which passages are open.
import ./lines { Script, true_lines }
import ./outline { Passage, Topic }
import ./story/scripts { script }
import ./walk { Known, Walk }

// A phrase keeps the punctuation that follows it, so that its details can unfold after that.
pub type Piece = words(Text) | phrase(passage: Passage, words: Text, punctuation: Text)

// The part of a passage's script that's true of this walk.
pub fn told(passage: Passage, walk: Walk) -> Script {
  true_part(script(passage, walk.bends), walk.known_at(passage.last_stop(walk)))
}

fn true_part(whole: Script, known: Known) -> Script {
  Script {
    summary: true_lines(whole.summary, known),
    details: true_lines(whole.details, known),
    outcome: true_lines(whole.outcome, known),
  }
}

pub fn summary(passage: Passage, walk: Walk) -> Text {
  tidy(told(passage, walk).summary.map(line => line.text).join(" ")).replace(" ,", ",")
}

pub fn outcome(passage: Passage, walk: Walk) -> Text { outcome_lines(passage, walk).join(" ") }

pub fn outcome_lines(passage: Passage, walk: Walk) -> List<Text> {
  told(passage, walk).outcome.map(line => tidy(line.text))
}

// Each line gives its own pieces, so that the page can mark just the ones that change.
pub fn details(passage: Passage, walk: Walk) -> List<Piece> {
  told(passage, walk).details.flat_map(line => pieces(tidy(line.text) + " ", walk))
}

// A passage's details, with every phrase in them closed.
pub fn plain_details(passage: Passage, walk: Walk) -> Text {
  tidy(details(passage, walk).map(piece => piece.text()).join(""))
}

// The whole story, folded up.
pub fn sentence(walk: Walk) -> Text { plain_details(:topic(:tale), walk) }

pub fn Piece.text(self) -> Text {
  match self {
    :words(words) => words
    :phrase(_, words, punctuation) => words + punctuation
  }
}

fn tidy(text: Str) -> Text { text.words().list().join(" ") }

fn pieces(text: Str, walk: Walk) -> List<Piece> {
  (before, some(rest)) = text.cut('[') else return [:words(text)]
  (name, some(after)) = rest.cut(']') else panic("a phrase has no closing bracket")
  (punctuation, remainder) = after.cut(' ')
  passage = passage_named(name)
  var found: List<Piece> = [:words(before), :phrase(passage, summary(passage, walk), punctuation)]
  found + pieces(" {remainder else ""}", walk)
}

fn passage_named(name: Str) -> Passage {
  if name.to_int() is some(number) { return :bend(number) }
  :topic(Topic.from_name(name) else panic("a phrase names no passage"))
}
