import ../matters { Choice }
import ./cues { facts_in }

const some_bends: List<Matter> = [:message, :dog, :message]

test "each topic is named in its parent's details, and in no other's" {
  for parent in Topic.all {
    details = script(:topic(parent), some_bends).details
    for topic in Topic.all {
      mentions = details.count(line => line.text.contains("[{topic.name}]"))
      expect mentions == (if topic.parent == parent { 1 } else { 0 })
    }
  }
}

test "only a matter's last bend can tell how it was decided" {
  tells_choice = [0, 1, 2].map(number => {
    script(:bend(number), some_bends).outcome.any(line => line.facts.has(:did(Choice.listen)))
  })

  expect tells_choice == [false, false, true]
}

// Each matter comes round five times, which is enough to use every sighting and every excuse.
fn many_bends() -> List<Matter> { List.filled_by(20, number => Matter.all[number % 4]) }

fn expect_facts_to_match_words(whole: Script, brought_round: Matter? = none) {
  for line in whole.summary + whole.details + whole.outcome {
    // The text is on both sides so that a failure shows which line it is.
    expect (line.text, Set.of(line.facts)) == (line.text, facts_in(line.text, brought_round))
  }
}

test "every line carries just the facts that its words tell" {
  for bends in [[], many_bends()] {
    for topic in Topic.all { expect_facts_to_match_words(script(:topic(topic), bends)) }
    for number, matter in bends {
      expect_facts_to_match_words(script(:bend(number), bends), brought_round: matter)
    }
  }
}

test "a bend's summary and its details are about the matter that it brought round" {
  signs: List<List<Str>> = [
    ["gate", "Mrs. Okoro"],
    ["bridge", "Tom"],
    ["Plot Nine", "pencil", "poles"],
    ["stile", "message", "My pocket"],
  ]

  bends = many_bends()
  for number, matter in bends {
    whole = script(:bend(number), bends)
    for text in [whole.summary[0].text, whole.details[0].text] {
      named = Matter.all.filter(it => signs[Int(it)].any(sign => text.contains(sign)))
      expect (text, named) == (text, [matter])
    }
  }
}

// A passage with none beneath it could be given another's script, and no other test would notice.
test "each of the innermost passages has its own script" {
  subjects = [
    (Topic.driver, "driver"), (:nest, "nest"), (:bag, "bag"), (:hinge, "hinge"),
    (:letter, "letter"), (:heron, "heron"), (:vigil, "she was there for"),
    (:scarecrow, "scarecrow"), (:card, "card"), (:valley, "way I had come"),
    (:quarrel, "business"), (:phone, "message"), (:door, "door"), (:clock, "clock"),
    (:window, "in the dark"),
  ]

  for topic in Topic.all {
    if topic == :hill or Topic.all.any(inner => inner.parent == topic) { continue }
    phrase = script(:topic(topic), []).summary[0].text
    expect subjects.first_where(it => phrase.contains(it.1)).map(it => it.0) == topic
  }
}
