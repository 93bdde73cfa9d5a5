import test_tabs { BrowserTab, css, open_tab, wait }

with test_tabs

fn click_all(tab: BrowserTab, labels: [Str]) {
  for label in labels { tab.click(label) }
}

fn find_the_letter(tab: BrowserTab) {
  click_all(tab, [
    "took the lane",
    "came to a green gate",
    "a neighbor",
    "the letter I had never answered",
  ])
}

fn story(tab: BrowserTab) -> Text { tab.texts(css(".story")).join("") }

test "the page begins as one sentence, with four phrases to open" {
  tab = open_tab("/")
  expect story(tab)
    == "One October evening I got off the bus, took the lane, did not listen to my sister’s "
      + "message, and walked home."
  expect tab.count(css(".phrase[aria-expanded=false]")) == 4
}

test "a gate, a neighbor, and a decision that rewrites the summaries around it" {
  tab = open_tab("/")
  find_the_letter(tab)
  expect tab.count(css(".rewritten")) == 0
  tab.click("Say nothing, and mend the gate")
  expect tab.texts(css(".rewritten")) == [
    "took the lane, mended a neighbor’s gate",
    "set a green gate back on its hinges",
    "one hinge, though not for much longer",
    "a neighbor who understood about hinges",
    "a letter I ended up answering with a stone",
  ]
  expect tab.has_text(css(".outcome"), "That’s a very nice letter")
}

test "a change of mind rewrites what follows" {
  tab = open_tab("/")
  find_the_letter(tab)
  click_all(tab, ["Hold the ladder for her", "crossed the mill bridge"])
  expect tab.has_text(css("#fold-bridge"), "The pears knocked")
  tab.click("Ask about that morning")
  expect tab.texts(css("#fold-bridge .rewritten"))
    == ["I had to dry my face before I could see it properly."]
  expect not story(tab).contains("pears")
  expect tab.texts(css(".choices [aria-pressed=true]")) == ["Ask about that morning"]
}

test "closing and reopening a passage restores it, with all that was open inside" {
  tab = open_tab("/")
  find_the_letter(tab)
  before = story(tab)
  tab.click("took the lane")
  expect tab.count(css(".fold")) == 0
  tab.click("took the lane")
  expect story(tab) == before and tab.count(css(".fold")) == 4
}

test "a phrase opens and closes from the keyboard, and keeps the focus" {
  tab = open_tab("/")
  tab.press_in("got off the bus", "enter")
  expect tab.is_visible("the old wooden shelter") and tab.is_focused("got off the bus")
  tab.press("space")
  expect not tab.is_visible("the old wooden shelter")
}

fn status(tab: BrowserTab) -> Text { tab.texts(css(".controls [role=status]")).join("") }

test "walking on visits each stop in turn, and warns before hurrying past something" {
  tab = open_tab("/")
  expect status(tab) == "Choose any underlined words to linger on."
  for place in ["at the green gate", "on the mill bridge", "by the allotments", "at the stile"] {
    tab.click("Walk on")
    expect status(tab) == "You are {place}."
  }

  tab.click("Hurry past")
  expect status(tab) == "You hurried past Nell’s message, and the lane grew a bend."
  expect tab.is_visible("Just listen") and not tab.is_visible("Walk on")
}

test "hurrying home brings round everything that was noticed, and nothing else" {
  tab = open_tab("/")
  click_all(tab, [
    "took the lane", "went along by the allotments", "Plot Nine", "crossed the mill bridge",
    "came to a green gate", "a neighbor",
  ])
  expect tab.texts(css(".avoided button")) == ["Mrs. Okoro", "Plot Nine", "Nell’s message"]
  tab.click("Hurry home")
  expect status(tab)
    == "You hurried past Mrs. Okoro, Plot Nine and Nell’s message, and the lane grew three bends."
  expect tab.texts(css("#fold-hill .phrase")) == [
    "bent left and brought me back to the green gate",
    "bent right and brought me back to Plot Nine",
    "bent left and brought me back to the stile",
  ]
  expect tab.is_visible("was still not home")
}

test "skipping ahead in the text moves a decision to a bend, where it can be faced" {
  tab = open_tab("/")
  find_the_letter(tab)
  tab.click("crossed the mill bridge")
  expect status(tab) == "You hurried past Mrs. Okoro, and the lane grew a bend."
  expect tab.texts(css("#fold-letter .outcome")) == ["I walked on the verge."]
  expect tab.count(css(".choices")) == 0

  click_all(tab, ["Face Nell’s message", "Just listen", "Face Mrs. Okoro"])
  expect status(tab) == "You are at bend 1 of 1."
  click_all(tab, ["Hold the ladder for her", "Go home"])
  expect status(tab) == "You are home." and tab.is_visible("came home humming")
  expect tab.texts(css("#fold-letter .outcome")) == ["I walked on the verge."]
}

test "making the same choice twice changes nothing more" {
  tab = open_tab("/")
  click_all(tab, ["Face Nell’s message", "Just listen"])
  expect status(tab) == "That rewrote the story. What changed is marked in gold."
  (text, marks) = (story(tab), tab.texts(css(".rewritten")))
  tab.click("Just listen")
  expect story(tab) == text and tab.texts(css(".rewritten")) == marks
}

test "the decision at a new bend is brought into view, clear of the bar" {
  set_time_limit(2m)
  tab = open_tab("/")
  tab.resize(1440, 900)
  click_all(tab, [
    "got off the bus",
    "Walk on",
    "a neighbor",
    "Hurry past",
    "a black and white dog",
  ])
  tab.click("Hurry home")
  wait(3s)
  choices = tab.bounding_box(css(".choices"))
  expect 0.0 < choices.y and choices.y + choices.height < tab.bounding_box(css(".controls")).y
}

const short_way =
  "One October evening I got off the bus, took the lane, called my sister, and came home to make "
    + "up the spare bed."

fn go_the_short_way(tab: BrowserTab) {
  click_all(tab, ["Face Nell’s message", "Call her, without listening", "Go home"])
}

fn fold_up(tab: BrowserTab) {
  tab.click("Fold the story")
  wait(1s)
}

test "at home the story folds back to one changed sentence, which can be copied and reopened" {
  tab = open_tab("/")
  expect not tab.is_visible("Fold the story")
  go_the_short_way(tab)
  unfolded = story(tab)
  expect tab.texts(css(".synopsis")) == [short_way]
  fold_up(tab)
  expect story(tab) == short_way and tab.is_focused(css("h2", text: "and came home with"))
  expect tab.has_text(css(".beginning"), "did not listen to my sister’s message, and walked home.")
  tab.click("Copy the sentence")
  expect tab.copied() == short_way

  click_all(tab, ["called my sister", "came home to make up the spare bed"])
  expect story(tab) == unfolded and tab.count(css(".beginning")) == 0
}

test "opening something while the story is folding calls the folding off" {
  tab = open_tab("/")
  go_the_short_way(tab)
  tab.click("Fold the story")
  wait(300ms)
  tab.click("got off the bus")
  wait(2s)
  expect tab.is_visible("the old wooden shelter") and tab.count(css(".folding")) == 0
  expect status(tab) == "You are at the bus stop."
}

test "something that's noticed after getting home still has to be faced" {
  tab = open_tab("/")
  go_the_short_way(tab)
  find_the_letter(tab)
  expect not tab.is_visible("Fold the story")
  tab.click("Hurry home")
  expect tab.is_visible("was still not home") and not tab.is_visible("a blue door")
  click_all(tab, ["Ask about that morning", "Go home"])
  expect tab.is_visible("a blue door") and tab.is_visible("Fold the story")
}

test "starting over asks first, and then straightens the lane" {
  tab = open_tab("/")
  opening = story(tab)
  click_all(tab, ["Hurry home", "Start over", "Keep walking"])
  expect tab.is_visible("went a bend out of my way")
  click_all(tab, ["Start over", "Go back"])
  wait(5s)
  expect story(tab) == opening and tab.count(css(".rewritten, .echo")) == 0
  expect tab.attribute(css(".house"), "transform") == "translate(336.0 388.0) scale(0.706)"
}

test "a reload keeps the walk, its bends and what was open" {
  tab = open_tab("/")
  find_the_letter(tab)
  click_all(tab, ["Hurry home", "Hold the ladder for her"])
  before = story(tab)
  tab.reload()
  expect story(tab) == before and status(tab) == "You are at bend 1 of 2."
  expect tab.count(css(".echo")) == 2
}

test "finished walks are remembered once each, and abandoned ones aren't" {
  tab = open_tab("/")
  for _ in 0..2 {
    go_the_short_way(tab)
    fold_up(tab)
    expect tab.count(css(".ending li")) == 0
    tab.click("Walk it again")
  }

  click_all(tab, ["Hurry home", "Start over", "Go back", "Hurry home", "Just listen", "Go home"])
  fold_up(tab)
  expect tab.texts(css(".ending li")) == [short_way]
}

test "two tabs take turns at the same walk" {
  (first, second) = (open_tab("/"), open_tab("/"))
  first.click("Hurry home")
  second.click("Hurry home")
  first.click("Just listen")
  expect story(first) == story(second) and status(second) == "You are at bend 2 of 2."
  click_all(second, ["Start over", "Go back"])
  expect first.is_visible("walked home") and first.count(css(".rewritten")) == 0
}

test "a saved walk with a bend for something never noticed is set aside" {
  tab = open_tab("/")
  tab.click("Hurry home")
  saved = tab.stored(:local, "the-long-way-home") else panic("nothing was saved")
  tab.store(:local, "the-long-way-home", saved.replace(`"bends":["message"]`, `"bends":["dog"]`))
  tab.reload()
  expect tab.is_visible("walked home")
}

test "the walk goes on when the browser can't save it" {
  tab = open_tab("/")
  tab.set_storage_full(true)
  go_the_short_way(tab)
  fold_up(tab)
  expect story(tab) == short_way
}

test "clicking about at random breaks nothing" {
  set_time_limit(2m)
  open_tab("/").run_random_steps(80)
}

test "the deepest passage fits a phone, with everything being avoided at once" {
  set_time_limit(2m)
  tab = open_tab("/")
  tab.resize(360, 740)
  click_all(tab, ["Go to the allotments", "Plot Nine", "crossed the mill bridge"])
  click_all(tab, ["a black and white dog", "came to a green gate", "a neighbor", "Face Mrs. Okoro"])
  expect tab.count(css(".avoided button")) == 4 and not tab.overflows_horizontally(css("html"))
}
