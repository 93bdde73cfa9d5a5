import json
import test_tabs { BrowserTab, css, open_tab }
import ./helpers {
  Unmeasured, click_all, go_the_short_way, lane, listed, long_way_link, open_evening, question,
  save_behind_its_back, short_tally, short_way, store_shelf, store_walk, story,
}
import ./evening { Evening }
import ./journal { Journal }
import ./samples { few_moves, make_move }
import ./sight { Layout }

with test_tabs, Layout = Unmeasured {}

const never_home = "Your walk hasn’t reached home, so it won’t be kept."
const go_home_first = never_home + " Go home first to keep it."
const at_home = "Your walk goes into your evenings."

const home_before =
  "Your walk goes into your evenings as it last stood at home. Anything since is forgotten."

fn decide_at_the_last_bend(tab: BrowserTab) {
  click_all(tab, ["walked home", "went a bend out of my way"])
  click_all(tab, ["bent left and brought me back to the stile", "Just listen"])
}

test "starting over says that a walk at its last bend won't be kept, until it gets home" {
  tab = open_tab("/")
  decide_at_the_last_bend(tab)
  expect lane(tab) == "The lane, with a bend on the hill. You are at bend 1 of 1."
  tab.click("Start over")
  expect question(tab) == go_home_first
  click_all(tab, ["Keep walking", "Go home", "Start over"])
  expect question(tab) == at_home
  tab.click("Go back")
  expect listed(tab) is [sentence, "1 of 4 decisions, 3 passages"]
    and sentence.ends_with("came home humming.")
}

test "the questions tell a walk that has left home from one that never got there" {
  tab = open_tab("/")
  go_the_short_way(tab)
  tab.click("Go to the green gate")
  tab.reload()
  tab.click("Start over")
  expect question(tab) == home_before
  tab.click("Go back")
  expect listed(tab) == [short_way, short_tally]

  tab.click("got off the bus")
  open_evening(tab, short_way)
  tab.click("Walk on from here")
  expect question(tab) == never_home
}

test "a question is withdrawn when another tab makes it untrue" {
  (tab, other) = (open_tab("/"), open_tab("/"))
  go_the_short_way(tab)
  asker = each("Start over", "Walk on from here")
  if asker == "Walk on from here" { tab.visit(long_way_link) }
  tab.click(asker)
  other.click("got off the bus")
  expect tab.count(css("dialog")) == 1
  other.click("Go to the green gate")
  expect tab.count(css("dialog")) == 0
  tab.click(asker)
  expect question(tab) == home_before
}

test "a yes ends nothing in a tab that hasn't heard that the walk has been home and back" {
  (stale, newer) = (open_tab("/"), open_tab("/", browser: "elsewhere"))
  for tab in [stale, newer] { decide_at_the_last_bend(tab) }
  click_all(newer, ["Go home", "Go to bend 1"])
  stale.click("Start over")
  save_behind_its_back(stale, newer)
  stale.click("Go back")
  expect story(stale) == story(newer) and not stale.is_visible("Evenings")
  stale.click("Start over")
  expect question(stale) == home_before
}

// A short walk, and its evening when it was last at home.
fn draw_walk(seed: Int) -> (Journal, Evening?) {
  var journal = Journal()
  var last_at_home: Evening? = none
  for move in few_moves(seed) {
    journal.take_step(reading => make_move(edit reading, move))
    if Evening.of(journal.reading) is some(evening) { last_at_home = evening }
  }

  (journal, last_at_home)
}

test "whatever either question says will become of a walk is what becomes of it" {
  set_time_limit(3m)
  (address, asker, accept) =
    each(("/", "Start over", "Go back"), (long_way_link, "Walk on from here", "Replace my walk"))

  tab = open_tab(address)
  var said = Set<Text>()
  for seed in 0..40 {
    (journal, last_at_home) = draw_walk(seed)
    if journal.reading.seen.is_empty() { continue }
    store_walk(tab, json.encode(journal))
    store_shelf(tab, none)
    tab.visit(address)
    tab.click(asker)
    words = question(tab)
    said.add(words)
    tab.click(accept)
    kept = listed(tab)
    if words == never_home or words == go_home_first {
      expect kept == [] and last_at_home is none
    } else {
      expect words == (if journal.reading.walk.is_home() { at_home } else { home_before })
      expect last_at_home is some(evening) and kept == [evening.sentence(), evening.tally()]
      continue
    }

    // The advice is given just when one press would follow it.
    store_walk(tab, json.encode(journal))
    click_all(tab, ["Go to the house", "Start over"])
    expect (question(tab) == at_home) == (words == go_home_first)
    tab.click("Keep walking")
  }

  expect said.size == 4
}
