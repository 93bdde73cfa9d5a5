// The bends, each of which brings the walker round to something that was hurried past.
import ../lines { Line, Script, always, when }
import ../matters { Choice, Matter }
import ./allotments
import ./bridge
import ./gate
import ./stile
import ./village { deeds, has_line_for }

pub fn hill(bends: [Matter]) -> Script {
  claim every choice: Choice {
    if bends.has(choice.matter) { has_line_for(choice, result.summary) }
  }

  var summary: List<Line> = [always("went {count_bends(bends.size)} out of my way")]
  var details: List<Line> = [
    always("Above the stile the lane runs straight up to the house. It always has."),
  ]
  for number, matter in bends {
    invariant every choice: Choice {
      if bends.has(choice.matter) {
        bends[number..].has(choice.matter) or has_line_for(choice, summary)
      }
    }

    details.push(always("{opening(number)} it [{number}]."))
    if not comes_round_again(bends, number) {
      summary.append(deeds(matter, adverb: if number == bends.size - 1 { "finally" } else { "" }))
    }
  }

  Script { summary, details }
}

pub fn bend(bends: [Matter], number: Size) -> Script {
  matter = bends[number]
  side = if number % 2 == 0 { "left" } else { "right" }
  turn = always("bent {side} and brought me back to {landmark(matter)}")
  earlier_visits = bends[..number].count(other => other == matter)
  details: List<Line> = [always(sighting(matter, earlier_visits))]
  if comes_round_again(bends, number) {
    outcome: List<Line> = [when(:put_off(matter), excuse(earlier_visits))]
    return Script { summary: [turn, when(:put_off(matter), ", and I went by")], details, outcome }
  }

  endings = matter.choices().map(choice => when(:did(choice), ", where I {choice.deed}"))
  Script { summary: [turn] + endings, details, outcome: outcomes(matter) }
}

fn comes_round_again(bends: [Matter], number: Size) -> Bool {
  bends[number + 1..].has(bends[number])
}

pub fn count_bends(count: Int) -> Text {
  if count == 1 { return "a bend" }
  words = ["no", "one", "two", "three", "four", "five", "six", "seven", "eight", "nine", "ten"]
  if count < words.size { "{words[count]} bends" } else { "{count} bends" }
}

fn opening(number: Size) -> Str {
  if number == 0 { "That evening" } else { ["After that", "Then", "Higher up"][number % 3] }
}

fn excuse(earlier_visits: Int) -> Str {
  [
    "It was a trick of the light, I decided, and kept walking.",
    "I walked faster.",
    "I said that I would deal with it when I got home.",
  ][earlier_visits % 3]
}

table landmark(matter: Matter) -> Str {
  :neighbor => "the green gate"
  :dog      => "the mill bridge"
  :garden   => "Plot Nine"
  :message  => "the stile"
}

fn outcomes(matter: Matter) -> List<Line> {
  match matter {
    :neighbor => gate.outcomes
    :dog => bridge.outcomes
    :garden => allotments.outcomes
    :message => stile.outcomes
  }
}

// The first sighting has to stand alone, since the reader may never have opened the original.
fn sighting(matter: Matter, earlier_visits: Int) -> Str {
  match (matter, earlier_visits) {
    (:neighbor, 0) => """
      I had left it well behind me, and here it was: one hinge, my father’s spare pin on the post,
      the pear tree, the ladder. Mrs. Okoro had gone up a rung. She was still the one who found
      him, and I had still not answered her letter.
      """
    (:neighbor, 1) => """
      The same gate, the same hat among the leaves. She was picking by feel now. One pear came
      down, rolled the width of the lane, and stopped against my shoe.
      """
    (:neighbor, 2) => """
      The tree had grown. It reached over both hedges, and the ladder went up into it like a road.
      “That’s four times you’ve been by,” said Mrs. Okoro, to a pear.
      """
    (:neighbor, _) => "The gate, the tree, the hat. She had all night, and no shortage of pears."

    (:dog, 0) => """
      Rivers do not run up hills, but there was the arch, and there was Moss on top of it, watching
      the road for my father. Tom was still in his doorway with the dish.
      """
    (:dog, 1) => """
      She had lain down now, with her chin on her paws, but her ears were still on duty. Tom had
      fetched a chair.
      """
    (:dog, 2) => """
      The bridge was narrower this time, about the width of one dog. She looked around me, at the
      road, as you would around a stranger at a station. Tom had put a plate over the dish.
      """
    (:dog, _) => "The bridge, the dog, Tom. Of the three of us, she was the best at this."

    (:garden, 0) => """
      The other eleven had stayed where they were. This one had come up the hill by itself, poles
      and thistles and all, with the committee’s card held out in front. It wished to know my
      intentions.
      """
    (:garden, 1) => """
      The beans had got into the hedge and were following the lane. Someone had sharpened the
      pencil.
      """
    (:garden, 2) => """
      The poles met overhead now, and the pods rattled like a long, patient cough. The card hung at
      exactly the height of my face.
      """
    (:garden, _) => "The poles, the card, the pencil. It was beginning to feel like the thirtieth."

    (:message, 0) => """
      It is the only place in the parish with a signal, and I had passed it already. My pocket
      buzzed. My sister Nell, eleven days ago, two minutes and forty seconds. We had not spoken
      since the funeral, when we fell out over our father’s clock.
      """
    (:message, 1) => """
      The same worn step. The same sheep, looking at me in the same way. One new message, said my
      pocket, stretching the word.
      """
    (:message, 2) => """
      This time the stile was across the lane itself, and I had five bars, which I have never had
      in London. The sheep had brought a friend.
      """
    (:message, _) =>
      "The stile, the sheep, the message. The battery, I noticed, was not going down."
  }
}
