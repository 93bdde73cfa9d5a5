import random
import test_tabs { BrowserTab, css, open_tab }
import ./helpers { Unmeasured, click_all, find_the_letter, open_tab_after, story }
import ./matters { Choice }
import ./outline { Topic }
import ./reading { Reading }
import ./sight { Layout }

with test_tabs, Layout = Unmeasured {}

test "the page begins as one sentence, with four phrases to open" {
  tab = open_tab("/")
  expect story(tab)
    == "One October evening I got off the bus, took the lane, did not listen to my sister’s "
      + "message, and walked home."
  expect tab.count(css(".phrase[aria-expanded=false]")) == 4
}

test "a gate, a neighbor, and a decision that rewrites the summaries around it" {
  tab = open_tab("/")
  find_the_letter(tab)
  expect tab.count(css(".rewritten")) == 0
  tab.click("Say nothing, and mend the gate")
  expect tab.texts(css(".rewritten")) == [
    "took the lane, mended a neighbor’s gate",
    "set a green gate back on its hinges",
    "one hinge, though not for much longer",
    "a neighbor who understood about hinges",
    "a letter I ended up answering with a stone",
  ]
  expect tab.texts(css(".synopsis .changed")) == ["took the lane, mended a neighbor’s gate,"]
  expect tab.has_text(css(".outcome"), "That’s a very nice letter")
}

test "a change of mind rewrites what follows" {
  tab = open_tab("/")
  find_the_letter(tab)
  click_all(tab, ["Hold the ladder for her", "crossed the mill bridge"])
  expect tab.has_text(css("#fold-bridge"), "The pears knocked")
  tab.click("Ask about that morning")
  expect tab.texts(css("#fold-bridge .rewritten"))
    == ["I had to dry my face before I could see it properly."]
  expect not story(tab).contains("pears")
  expect tab.texts(css(".choices [aria-pressed=true]")) == ["Ask about that morning"]
}

test "a line that's rewritten in a later decision's outcome is marked too" {
  tab = open_tab("/")
  find_the_letter(tab)
  click_all(tab, ["Hold the ladder for her", "Face Nell’s message", "Call her, without listening"])
  expect tab.has_text(css("#fold-phone"), "through a mouthful of pear")
  tab.click("Ask about that morning")
  expect tab.texts(css("#fold-phone .rewritten"))
    == ["I told her about the bucket and the knee, and waited while she found a tissue."]
}

test "closing and reopening a passage restores it, with all that was open inside" {
  tab = open_tab("/")
  find_the_letter(tab)
  before = story(tab)
  tab.click("took the lane")
  expect tab.count(css(".fold")) == 0
  tab.click("took the lane")
  expect story(tab) == before and tab.count(css(".fold")) == 4
}

test "a phrase opens and closes from the keyboard, and keeps the focus" {
  tab = open_tab("/")
  tab.press_in("got off the bus", "enter")
  expect tab.is_visible("the old wooden shelter") and tab.is_focused("got off the bus")
  tab.press("space")
  expect not tab.is_visible("the old wooden shelter")
}

test "each button decides what its label says, on the spot or at a bend" {
  is_late = each(false, true)
  tab = open_tab("/")
  click_all(tab, ["Walk on", "a neighbor", "Face Mrs. Okoro"])
  try_each(tab, is_late, [
    ("Hold the ladder for her", "picked pears", "took hold of the ladder"),
    ("Ask about that morning", "heard how my father died", "Was he on his own?"),
    ("Say nothing, and mend the gate", "mended a neighbor’s gate", "I knocked it home"),
  ])
  click_all(tab, ["Go to the mill bridge", "a black and white dog", "Face the dog"])
  try_each(tab, is_late, [
    ("Whistle, the way he did", "whistled up an old dog", "Two notes"),
    ("Sit down and wait with her", "helped an old dog wait", "I sat down beside her"),
    ("Tell Tom she is his now", "gave away a good dog", "She’s yours, Tom"),
  ])
  click_all(tab, ["Go to the allotments", "Plot Nine", "Face Plot Nine"])
  try_each(tab, is_late, [
    ("Sign for another year", "signed for a year", "I signed."),
    ("Save the seed, and let the plot go", "filled a pocket with seed", "I split a pod"),
    ("Leave it all to the finches", "left a garden to the finches", "left them the tenancy"),
  ])
  tab.click("Face Nell’s message")
  try_each(tab, is_late, [
    ("Call her, without listening", "called my sister", "She picked up"),
    ("Just listen", "listened to my sister", "I played it twice."),
    ("Delete it, and write to her", "sent my sister four words", "I deleted it"),
  ])
}

// Each row has a label, what the sentence then says, and what the outcome says.
fn try_each(tab: BrowserTab, is_late: Bool, rows: [(Str, Str, Str)]) {
  if is_late {
    tab.click("Hurry past")
    tab.click(css(".avoided button:first-of-type"))
  }

  for (label, _, _) in rows {
    tab.click(label)
    (sentence, outcomes) = (tab.texts(css(".synopsis")), tab.texts(css(".outcome")))
    for (other, deed, outcome) in rows {
      expect sentence.any(text => text.contains(deed)) == (other == label)
      expect outcomes.any(text => text.contains(outcome)) == (other == label)
    }
  }
}

// A tab with every passage open and every matter decided, each by its first choice.
fn open_whole_story(is_late: Bool) -> BrowserTab {
  open_tab_after(reading => {
    for topic in Topic.all {
      reading.open(:topic(topic))
      for matter in Matter.all {
        if not is_late { reading.choose(matter.choices()[0]) }
      }
    }

    for matter in Matter.all { reading.choose(matter.choices()[0]) }
    for stop in 0..=reading.walk.home() { reading.walk_to(stop) }
  })
}

test "whatever a change of mind rewrites is marked in gold, apart from its own outcome" {
  set_time_limit(2m)
  tab = open_whole_story(is_late: each(false, true))
  expect tab.count(css(".choices.decided")) == 4
  for pick in [1, 2, 0] {
    for matter in Matter.all.reversed() {
      before = story(tab)
      tab.click(matter.choices()[pick].label)
      own_outcome = css("[aria-label='What to do about {matter.title}'] + .outcome")
      var unmarked = story(tab)
      marked = tab.texts(own_outcome) + tab.texts(css(".story .rewritten"))
      for text in marked.sorted_by(it => -it.size) { unmarked = unmarked.replace(text, ".") }
      sentences = unmarked.replace("”", ".").split('.').list()
      expect sentences.filter(words => not before.contains(words.trim())) == []
    }
  }
}

// The words that the page should have in a passage, and the phrases among them.
fn lay_out(passage: Passage, reading: Reading, edit phrases: List<(Passage, Text)>) -> Text {
  var text = ""
  for piece in telling.details(passage, reading.walk) {
    text += piece.text()
    :phrase(inner, words, _) = piece else continue
    phrases.push((inner, words))
    if reading.opened.has(inner) { text += lay_out(inner, reading, edit phrases) }
  }

  for choice in offered(reading) {
    if crossroads(choice.matter, reading.walk) == passage { text += choice.label }
  }

  text + telling.outcome(passage, reading.walk)
}

fn offered(reading: Reading) -> List<Choice> {
  Choice.all.filter(choice => {
    crossroads(choice.matter, reading.walk).path().all(passage => reading.opened.has(passage))
  })
}

test "whatever is clicked, the page shows the words that the rules tell" {
  set_time_limit(2m)

  // A page is too slow for hundreds of generated runs, so these are a few long ones.
  var dice = random.new(each(0..8))
  var reading = Reading()
  tab = open_tab("/")
  click_all(tab, ["Walk on", "Walk on", "a black and white dog", "a neighbor"])
  for topic in [Topic.lane, :gate, :bridge, :dog, :neighbor] { reading.open(:topic(topic)) }
  for _ in 0..60 {
    var phrases = List<(Passage, Text)>()
    expected = lay_out(:topic(:tale), reading, edit phrases)
    expect story(tab).replace(" ", "") == expected.replace(" ", "")
    (choices, matter) = (offered(reading), Matter.all[dice.below(4)])
    match dice.below(12) {
      0 => tab.reload()
      1 => {
        tab.click("Go to the house")
        reading.walk_to(reading.walk.home())
      }
      2 | 3 if reading.walk.is_avoiding(matter) => {
        tab.click("Face {matter.title}")
        reading.face(matter)
      }
      4 | 5 if not choices.is_empty() => {
        choice = choices[dice.below(choices.size)]
        tab.click(choice.label)
        reading.choose(choice)
      }
      else => {
        (passage, words) = phrases[dice.below(phrases.size)]
        if phrases.count(phrase => phrase.1 == words) > 1 { continue }  // Two bends can read alike.
        tab.click(words)
        if reading.opened.has(passage) { reading.close(passage) } else { reading.open(passage) }
      }
    }
  }
}
