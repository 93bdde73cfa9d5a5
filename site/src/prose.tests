import test_tabs { css, open_tab }
import ./helpers { click_all, find_the_letter, story }

with test_tabs

test "the page begins as one sentence, with four phrases to open" {
  tab = open_tab("/")
  expect story(tab)
    == "One October evening I got off the bus, took the lane, did not listen to my sister’s "
      + "message, and walked home."
  expect tab.count(css(".phrase[aria-expanded=false]")) == 4
}

test "a gate, a neighbor, and a decision that rewrites the summaries around it" {
  tab = open_tab("/")
  find_the_letter(tab)
  expect tab.count(css(".rewritten")) == 0
  tab.click("Say nothing, and mend the gate")
  expect tab.texts(css(".rewritten")) == [
    "took the lane, mended a neighbor’s gate",
    "set a green gate back on its hinges",
    "one hinge, though not for much longer",
    "a neighbor who understood about hinges",
    "a letter I ended up answering with a stone",
  ]
  expect tab.texts(css(".synopsis .changed")) == ["took the lane, mended a neighbor’s gate,"]
  expect tab.has_text(css(".outcome"), "That’s a very nice letter")
}

test "a change of mind rewrites what follows" {
  tab = open_tab("/")
  find_the_letter(tab)
  click_all(tab, ["Hold the ladder for her", "crossed the mill bridge"])
  expect tab.has_text(css("#fold-bridge"), "The pears knocked")
  tab.click("Ask about that morning")
  expect tab.texts(css("#fold-bridge .rewritten"))
    == ["I had to dry my face before I could see it properly."]
  expect not story(tab).contains("pears")
  expect tab.texts(css(".choices [aria-pressed=true]")) == ["Ask about that morning"]
}

test "closing and reopening a passage restores it, with all that was open inside" {
  tab = open_tab("/")
  find_the_letter(tab)
  before = story(tab)
  tab.click("took the lane")
  expect tab.count(css(".fold")) == 0
  tab.click("took the lane")
  expect story(tab) == before and tab.count(css(".fold")) == 4
}

test "a phrase opens and closes from the keyboard, and keeps the focus" {
  tab = open_tab("/")
  tab.press_in("got off the bus", "enter")
  expect tab.is_visible("the old wooden shelter") and tab.is_focused("got off the bus")
  tab.press("space")
  expect not tab.is_visible("the old wooden shelter")
}
