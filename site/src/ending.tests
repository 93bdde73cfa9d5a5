import test_tabs { css, open_tab, wait }
import ./helpers {
  Unmeasured, click_all, find_the_letter, fold_up, go_the_long_way, go_the_short_way, lane, listed,
  long_way, short_tally, short_way, start_over, status_line, story,
}
import ./sight { Layout }

with test_tabs, Layout = Unmeasured {}

test "at home the story folds back to one changed sentence, which can be copied and reopened" {
  tab = open_tab("/")
  expect not tab.is_visible("Fold the story")
  go_the_short_way(tab)
  unfolded = story(tab)
  expect tab.texts(css(".synopsis")) == [short_way]
  fold_up(tab)
  expect story(tab) == short_way and tab.is_focused(css("h2", text: "and came home with"))
  expect tab.has_text(css(".beginning"), "did not listen to my sister’s message, and walked home.")
  tab.click("Copy the sentence")
  expect tab.copied() == short_way

  click_all(tab, ["called my sister", "came home to make up the spare bed"])
  expect story(tab) == unfolded and tab.count(css(".beginning")) == 0
}

test "opening something while the story is folding calls the folding off" {
  tab = open_tab("/")
  go_the_short_way(tab)
  tab.click("Fold the story")
  wait(300ms)
  tab.click("got off the bus")
  wait(2s)
  expect tab.is_visible("the old wooden shelter") and tab.count(css(".folding")) == 0
  expect status_line(tab) == "You are home."
}

test "a step in another tab calls the folding off too" {
  (first, second) = (open_tab("/"), open_tab("/"))
  go_the_short_way(first)
  first.click("Fold the story")
  wait(300ms)
  find_the_letter(second)
  unfolded = story(second)
  wait(2s)
  expect story(second) == unfolded and story(first) == unfolded
}

test "something that's noticed after getting home still has to be faced" {
  tab = open_tab("/")
  go_the_short_way(tab)
  find_the_letter(tab)
  expect not tab.is_visible("Fold the story")
  tab.click("Hurry home")
  expect tab.is_visible("was still not home") and not tab.is_visible("a blue door")
  click_all(tab, ["Ask about that morning", "Go home"])
  expect tab.is_visible("a blue door") and tab.is_visible("Fold the story")
}

test "the ending shows its own tally" {
  tab = open_tab("/")
  go_the_short_way(tab)
  fold_up(tab)
  expect tab.texts(css(".tally")) == ["1 of 4 decisions, 3 passages"]
  tab.click("Walk it again")
  go_the_long_way(tab)
  fold_up(tab)
  expect story(tab) == long_way and tab.texts(css(".tally")) == ["2 of 4 decisions, 8 passages"]
}

test "reading what was missed leaves the walker home, and folding brings back the ending" {
  tab = open_tab("/")
  go_the_short_way(tab)
  fold_up(tab)
  click_all(tab, ["got off the bus", "the old wooden shelter"])
  expect status_line(tab) == "You are home."
  expect lane(tab) == "The lane, with no bends on the hill. You are home."
  fold_up(tab)
  expect story(tab) == short_way and tab.texts(css(".tally")) == ["1 of 4 decisions, 5 passages"]
}

test "a passage that was hurried past is read from home as it was left, even after a reload" {
  tab = open_tab("/")
  go_the_long_way(tab)
  fold_up(tab)
  tab.click("put off my sister’s message")
  tab.reload()
  tab.click("one new message, getting older")
  expect tab.count(css("#fold-phone .choices")) == 0
  expect tab.texts(css("#fold-phone"))
    .join("")
    .ends_with("I put it away. There would be a signal some other day.")
  expect status_line(tab) == "You are home."
  expect lane(tab) == "The lane, with two bends on the hill. You are home."
  fold_up(tab)
  expect story(tab) == long_way and tab.texts(css(".tally")) == ["2 of 4 decisions, 10 passages"]
}

test "a landmark takes the walker from home, and then a first opening moves them as ever" {
  tab = open_tab("/")
  go_the_short_way(tab)
  tab.click("Go to the green gate")
  expect status_line(tab) == "You are at the green gate."
  tab.click("got off the bus")
  expect status_line(tab) == "You are at the bus stop."
  start_over(tab)
  expect listed(tab) == [short_way, short_tally]
}

test "noticing something takes the walker from home, and what they'd read there is still kept" {
  (approach, phrase, place, title) = each(
    ("came to a green gate", "a neighbor", "at the green gate", "Mrs. Okoro"),
    ("crossed the mill bridge", "a black and white dog", "on the mill bridge", "the dog"),
    ("went along by the allotments", "Plot Nine", "by the allotments", "Plot Nine"),
  )

  tab = open_tab("/")
  go_the_short_way(tab)
  click_all(tab, ["took the lane", approach])
  expect status_line(tab) == "You are home."
  tab.click(phrase)
  expect lane(tab) == "The lane, with no bends on the hill. You are {place}."
  expect tab.is_visible("Face {title}") and not tab.is_visible("Fold the story")
  start_over(tab)
  expect listed(tab) == [short_way, "1 of 4 decisions, 5 passages"]
}
