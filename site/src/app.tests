import test_tabs { css, open_tab, wait }
import ./helpers { Unmeasured, click_all, fold_up, go_the_short_way, listed, short_way, story }
import ./sight { Layout }

with test_tabs, Layout = Unmeasured {}

test "starting over asks first, and then straightens the lane" {
  tab = open_tab("/")
  opening = story(tab)
  click_all(tab, ["Hurry home", "Start over", "Keep walking"])
  expect tab.is_visible("went a bend out of my way")
  click_all(tab, ["Start over", "Go back"])
  wait(5s)
  expect story(tab) == opening and tab.count(css(".rewritten, .echo")) == 0
  expect tab.attribute(css(".house"), "transform") == "translate(336.0 388.0) scale(0.706)"
}

test "finished walks are remembered once each, and abandoned ones aren't" {
  tab = open_tab("/")
  for _ in 0..2 {
    go_the_short_way(tab)
    fold_up(tab)
    expect listed(tab, at: :ending) == []
    tab.click("Walk it again")
  }

  click_all(tab, ["Hurry home", "Start over", "Go back", "Hurry home", "Just listen", "Go home"])
  fold_up(tab)
  expect listed(tab, at: :ending, only: ".sentence") == [short_way]
}

test "a finished walk is remembered even if the reader looks back into it before starting over" {
  tab = open_tab("/")
  go_the_short_way(tab)
  fold_up(tab)
  click_all(tab, [each("got off the bus", "Go to the bus stop"), "Start over", "Go back"])
  click_all(tab, ["Hurry home", "Just listen", "Go home"])
  fold_up(tab)
  expect listed(tab, at: :ending, only: ".sentence") == [short_way]
}
