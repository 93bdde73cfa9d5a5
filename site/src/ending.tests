import test_tabs { css, open_tab, wait }
import ./helpers {
  click_all, find_the_letter, fold_up, go_the_long_way, go_the_short_way, long_way, short_way,
  status_line, story,
}

with test_tabs

test "at home the story folds back to one changed sentence, which can be copied and reopened" {
  tab = open_tab("/")
  expect not tab.is_visible("Fold the story")
  go_the_short_way(tab)
  unfolded = story(tab)
  expect tab.texts(css(".synopsis")) == [short_way]
  fold_up(tab)
  expect story(tab) == short_way and tab.is_focused(css("h2", text: "and came home with"))
  expect tab.has_text(css(".beginning"), "did not listen to my sister’s message, and walked home.")
  tab.click("Copy the sentence")
  expect tab.copied() == short_way

  click_all(tab, ["called my sister", "came home to make up the spare bed"])
  expect story(tab) == unfolded and tab.count(css(".beginning")) == 0
}

test "opening something while the story is folding calls the folding off" {
  tab = open_tab("/")
  go_the_short_way(tab)
  tab.click("Fold the story")
  wait(300ms)
  tab.click("got off the bus")
  wait(2s)
  expect tab.is_visible("the old wooden shelter") and tab.count(css(".folding")) == 0
  expect status_line(tab) == "You are at the bus stop."
}

test "a step in another tab calls the folding off too" {
  (first, second) = (open_tab("/"), open_tab("/"))
  go_the_short_way(first)
  first.click("Fold the story")
  wait(300ms)
  find_the_letter(second)
  unfolded = story(second)
  wait(2s)
  expect story(second) == unfolded and story(first) == unfolded
}

test "something that's noticed after getting home still has to be faced" {
  tab = open_tab("/")
  go_the_short_way(tab)
  find_the_letter(tab)
  expect not tab.is_visible("Fold the story")
  tab.click("Hurry home")
  expect tab.is_visible("was still not home") and not tab.is_visible("a blue door")
  click_all(tab, ["Ask about that morning", "Go home"])
  expect tab.is_visible("a blue door") and tab.is_visible("Fold the story")
}

test "the ending shows its own tally" {
  tab = open_tab("/")
  go_the_short_way(tab)
  fold_up(tab)
  expect tab.texts(css(".tally")) == ["1 of 4 decisions, 3 passages"]
  tab.click("Walk it again")
  go_the_long_way(tab)
  fold_up(tab)
  expect story(tab) == long_way and tab.texts(css(".tally")) == ["2 of 4 decisions, 8 passages"]
}
