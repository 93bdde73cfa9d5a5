import test_tabs { BrowserTab, css, open_tab, wait }
import ./helpers {
  Unmeasured, click_all, find_the_letter, fold_up, go_the_short_way, listed, open_tab_after,
  save_behind_its_back, short_way, spoil_walk, status_line, store_walk, stored_walk, story,
  window_sizes,
}
import ./matters { Matter }
import ./outline { crossroads }
import ./sight { Layout }

with test_tabs, Layout = Unmeasured {}

test "starting over asks first, and then straightens the lane" {
  tab = open_tab("/")
  opening = story(tab)
  click_all(tab, ["Hurry home", "Start over", "Keep walking"])
  expect tab.is_visible("went a bend out of my way")
  click_all(tab, ["Start over", "Go back"])
  wait(5s)
  expect story(tab) == opening and tab.count(css(".rewritten, .echo")) == 0
  expect tab.attribute(css(".house"), "transform") == "translate(336.0 388.0) scale(0.706)"
}

test "a reload keeps the walk, its bends and what was open" {
  tab = open_tab("/")
  find_the_letter(tab)
  click_all(tab, ["Hurry home", "Hold the ladder for her"])
  before = story(tab)
  tab.reload()
  expect story(tab) == before and status_line(tab) == "You are at bend 1 of 2."
  expect tab.count(css(".echo")) == 2
}

test "finished walks are remembered once each, and abandoned ones aren't" {
  tab = open_tab("/")
  for _ in 0..2 {
    go_the_short_way(tab)
    fold_up(tab)
    expect listed(tab, at: :ending) == []
    tab.click("Walk it again")
  }

  click_all(tab, ["Hurry home", "Start over", "Go back", "Hurry home", "Just listen", "Go home"])
  fold_up(tab)
  expect listed(tab, at: :ending, only: ".sentence") == [short_way]
}

test "a finished walk is remembered even if the reader looks back into it before starting over" {
  tab = open_tab("/")
  go_the_short_way(tab)
  fold_up(tab)
  click_all(tab, [each("got off the bus", "Go to the bus stop"), "Start over", "Go back"])
  click_all(tab, ["Hurry home", "Just listen", "Go home"])
  fold_up(tab)
  expect listed(tab, at: :ending, only: ".sentence") == [short_way]
}

test "two tabs take turns at the same walk" {
  (first, second) = (open_tab("/"), open_tab("/"))
  first.click("Hurry home")
  second.click("Hurry home")
  first.click("Just listen")
  expect story(first) == story(second) and status_line(second) == "You are at bend 2 of 2."
  click_all(second, ["Start over", "Go back"])
  expect first.is_visible("walked home") and first.count(css(".rewritten")) == 0
}

test "walking it again, in a tab that's out of date, doesn't erase a newer walk" {
  (stale, newer) = (open_tab("/"), open_tab("/", browser: "elsewhere"))
  go_the_short_way(stale)
  fold_up(stale)
  click_all(newer, ["Hurry home", "Just listen"])
  save_behind_its_back(stale, newer)
  stale.click("Walk it again")
  expect story(stale) == story(newer)
}

test "whatever is clicked in a tab that's out of date, it only catches up" {
  set_time_limit(2m)
  clicks = each<List<Str>>(
    ["Go to the green gate", "a neighbor"],
    ["got off the bus", "got off the bus"],
    ["Face Nell’s message", "Delete it, and write to her"],
    ["Face Nell’s message"],
    ["Walk on"],
    ["Hurry home"],
    ["Go to the stile"],
    ["Walk on", "Start over", "Go back"],
    ["Face Nell’s message", "Just listen", "Go home", "Fold the story"],
  )

  (stale, newer) = (open_tab("/"), open_tab("/", browser: "elsewhere"))
  click_all(newer, ["got off the bus", "Hurry home", "Hurry home"])
  newer.reload()
  click_all(stale, clicks[..clicks.size - 1])
  save_behind_its_back(stale, newer)
  stale.click(clicks[clicks.size - 1])
  wait(1s)
  expect stored_walk(stale) == stored_walk(newer)
  expect story(stale) == story(newer) and status_line(stale) == status_line(newer)
  expect stale.count(css(".rewritten")) == 0
}

test "a saved walk with a bend for something never noticed is set aside" {
  tab = open_tab("/")
  tab.click("Hurry home")
  spoil_walk(tab, `"bends":["message"]`, `"bends":["dog"]`)
  tab.reload()
  expect tab.is_visible("walked home")
}

test "the walk goes on when the browser can't save it" {
  tab = open_tab("/")
  tab.set_storage_full(true)
  go_the_short_way(tab)
  fold_up(tab)
  expect story(tab) == short_way
}

test "the walk goes on when the browser stops saving it partway, or what's saved can't be read" {
  tab = open_tab("/")
  tab.click("got off the bus")
  if each(true, false) { tab.set_storage_full(true) } else { store_walk(tab, "nonsense") }

  go_the_short_way(tab)
  fold_up(tab)
  expect story(tab) == short_way
}

test "the deepest passage fits a phone, with everything being avoided at once" {
  set_time_limit(2m)
  tab = open_tab("/")
  tab.resize(360, 740)
  click_all(tab, ["Go to the allotments", "Plot Nine", "crossed the mill bridge"])
  click_all(tab, ["a black and white dog", "came to a green gate", "a neighbor", "Face Mrs. Okoro"])
  expect tab.count(css(".avoided button")) == 4 and not tab.overflows_horizontally(css("html"))
}

test "the choices at the gate fit a small phone held sideways" {
  set_time_limit(2m)
  tab = open_tab("/")
  tab.resize(568, 320)
  find_the_letter(tab)
  expect not tab.overflows_horizontally(css("html"))
}

fn sizes_too_narrow(tab: BrowserTab) -> List<(Int, Int)> {
  window_sizes().filter(size => {
    tab.resize(size.0, size.1)
    tab.overflows_horizontally(css("html"))
  })
}

test "nothing runs off the side of a window of any shape, with every choice shown or at the end" {
  set_time_limit(2m)
  tab = open_tab_after(reading => {
    // Going down the lane, and not up it, passes nothing.
    for matter in Matter.all.reversed() {
      for passage in crossroads(matter, reading.walk).path() { reading.open(passage) }
    }
  })

  expect tab.count(css(".choices button")) == 12 and tab.count(css(".avoided button")) == 4
  expect sizes_too_narrow(tab) == []

  for matter in Matter.all { tab.click(matter.choices()[0].label) }
  tab.click("Go home")
  fold_up(tab)
  expect tab.is_visible("Walk it again") and sizes_too_narrow(tab) == []
}
