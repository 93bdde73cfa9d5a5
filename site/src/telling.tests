import ./lines { Fact, Line }
import ./matters { Choice, Matter }
import ./outline { crossroads }
import ./samples { Strides, make_stride }
import ./story/cues { facts_in }

// A walk on which the `late` matters were hurried past once, before the choices were made.
fn walk_with(choices: [Choice], late: [Matter] = []) -> Walk {
  var walk = Walk()
  for choice in choices {
    walk.notice(choice.matter)
    if not late.has(choice.matter) { walk.decide(choice) }
  }

  for matter in late { walk.notice(matter) }
  walk.go(if late.has(:message) { walk.home() } else { 4 })
  for choice in choices { walk.decide(choice) }
  walk
}

// Each matter is decided in one of three ways or not at all, and is hurried past or not.
fn every_walk() -> List<Walk> {
  var choice_sets: List<List<Choice>> = [[]], late_sets: List<List<Matter>> = [[]]
  for matter in Matter.all {
    choice_sets += choice_sets.flat_map(set => matter.choices().map(choice => set + [choice]))
    late_sets += late_sets.map(set => set + [matter])
  }

  choice_sets.flat_map(choices => late_sets.map(late => walk_with(choices, late)))
}

// The passage, and all that can be unfolded from it.
fn unfolded(passage: Passage, walk: Walk) -> List<Passage> {
  var found: List<Passage> = [passage]
  for piece in details(passage, walk) {
    if piece is :phrase(inner, _, _) { found += unfolded(inner, walk) }
  }

  found
}

fn deeds_in(lines: [Line]) -> List<Fact> {
  lines.flat_map(line => line.facts.filter(fact => fact is :did(_)))
}

test "the tale begins as one sentence" {
  expect sentence(Walk())
    == "One October evening I got off the bus, took the lane, did not listen to my sister’s "
      + "message, and walked home."
}

test "decisions made on the spot are summed up in the order of the lane" {
  expect sentence(walk_with([:listen, :whistle, :mend_gate]))
    == "One October evening I got off the bus, took the lane, mended a neighbor’s gate, whistled "
      + "up an old dog, listened to my sister twice, and came home humming."
}

test "a decision made at a bend is told after the hurrying that led to it" {
  expect sentence(walk_with([:call, :sign], late: [:garden, :message]))
    == "One October evening I got off the bus, hurried up the lane, put off my sister’s message, "
      + "went two bends out of my way, signed for a year of beans, finally called my sister, and "
      + "came home to make up the spare bed."
}

test "while anything is put off, the walker is not home" {
  expect sentence(walk_with([:write], late: [:dog]))
    == "One October evening I got off the bus, hurried up the lane, sent my sister four words, "
      + "went a bend out of my way, and was still not home."
}

test "a decision colors what follows it, and only what follows it" {
  mentions_moss = [walk_with([:whistle]), walk_with([:whistle], late: [:dog])].map(walk => {
    [Topic.allotments, Topic.door].map(it => plain_details(:topic(it), walk).contains("Moss"))
  })

  expect mentions_moss == [[true, true], [false, true]]
}

test "a change of mind rewrites every summary around the decision" (
  choice: Choice,
  other: Choice,
  is_late: Bool,
) {
  if other.matter != choice.matter or other == choice { return }
  late: List<Matter> = if is_late { [choice.matter] } else { [] }
  (undecided, first) = (walk_with([], late), walk_with([choice], late))
  second = walk_with([other], late)
  for passage in crossroads(choice.matter, first).path() {
    expect summary(passage, first) != summary(passage, second)
    expect summary(passage, first) != summary(passage, undecided)
  }
}

test "on every walk, each deed in a summary is told again beneath it" {
  set_time_limit(5m)
  for walk in every_walk() {
    var told_beneath = Map<Passage, List<Fact>>()
    for passage in unfolded(:topic(:tale), walk).reversed() {
      lines = told(passage, walk)
      deeds = deeds_in(lines.details + lines.outcome) + (told_beneath.get(passage) else [])
      expect deeds_in(lines.summary).all(deed => deeds.has(deed))
      if passage.parent() is some(parent) { told_beneath.get_or_insert(parent, []).extend(deeds) }
    }
  }
}

// Reads the words alone, as the page would show them, and remembers each text that it has read.
type Reader { read_before: Map<(Text, Matter?), List<Fact>> = Map() }

fn Reader.facts(edit self, text: Str, passage: Passage, walk: Walk) -> List<Fact> {
  matter: Matter? = if passage is :bend(number) { walk.bends[number] } else { none }
  key = (Text(text), matter)
  if not @read_before.has(key) { @read_before[key] = facts_in(text, matter).keys() }
  @read_before[key]
}

// Returns all that's told by the passage and beneath it.
fn Reader.check(edit self, passage: Passage, walk: Walk) -> List<Fact> {
  var beneath = @facts(outcome(passage, walk), passage, walk)
  for piece in details(passage, walk) {
    match piece {
      :words(words) => beneath += @facts(words, passage, walk)
      :phrase(inner, words, _) => {
        expect words == summary(inner, walk) and not words.is_empty()
        beneath += @check(inner, walk)
      }
    }
  }

  said = @facts(summary(passage, walk), passage, walk)
  for fact in said {
    expect (passage, fact, is_borne_out(fact, beneath)) == (passage, fact, true)
  }

  said + beneath
}

fn is_borne_out(said: Fact, beneath: [Fact]) -> Bool {
  settled = beneath.filter_map(fact => if fact is :did(choice) { choice.matter } else { none })
  match said {
    :did(choice) => beneath.has(said) and not beneath.has(:did_not(choice))
    :did_not(choice) => not beneath.has(:did(choice))
    :undecided(matter) => not settled.has(matter)
    :untouched(matter) => not settled.has(matter) and not beneath.has(:put_off(matter))
    :put_off(matter) => not settled.has(matter) and beneath.has(said)
    :astray => beneath.any(fact => fact is :put_off(_))
    :on_course => not beneath.any(fact => fact is :put_off(_) | :astray)
  }
}

fn Reader.check_story(edit self, walk: Walk) {
  told = Set.of(@check(:topic(:tale), walk))
  expect Set.of(Choice.all.filter(it => told.has(:did(it)))) == Set.of(walk.decisions.values())
  expect Set.of(Matter.all.filter(it => told.has(:put_off(it)))) == Set.of(walk.bends)
}

test "on every walk, the words tell just what was done, and each summary's are borne out" {
  set_time_limit(5m)
  var reader = Reader {}
  for walk in every_walk() { reader.check_story(walk) }
}

test "the words hold up when matters come round again and again, in any order" (strides: Strides) {
  var walk = Walk(), reader = Reader {}
  for stride in strides {
    make_stride(edit walk, stride)
    reader.check_story(walk)
  }
}

test "every walk reads as prose, and no line of the story goes unused" {
  set_time_limit(5m)
  var seen = Set<Text>()
  for walk in every_walk() {
    for passage in unfolded(:topic(:tale), walk) {
      text = plain_details(passage, walk)
      expect text.ends_with(".") or text.ends_with("”")
      expect ["[", "]", " ,", " .", ",,", ".."].all(slip => not text.contains(slip))
      lines = told(passage, walk)
      for line in lines.summary + lines.details + lines.outcome { seen.add(line.text) }
    }
  }

  for topic in Topic.all {
    whole = script(:topic(topic), [])
    if topic == :hill { continue }
    for line in whole.summary + whole.details + whole.outcome { expect seen.has(line.text) }
  }
}

test "the bends go on making sense however many there are" {
  var walk = Walk()
  for _ in 0..12 { walk.go(walk.home()) }
  expect summary(:topic(:hill), walk) == "went 12 bends out of my way"
  expect summary(:bend(10), walk) == "bent left and brought me back to the stile, and I went by"
  expect summary(:bend(11), walk) == "bent right and brought me back to the stile"
  expect outcome(:bend(1), walk) == "I walked faster." and outcome(:bend(11), walk) == ""
}
