import test_tabs { BrowserTab, css, open_blank_tab, open_tab }
import ./helpers {
  click_all, fold_up, go_the_long_way, go_the_short_way, long_way, short_way, start_over,
  status_line,
}

with test_tabs

// The last version saved this after the short way, the long way, and then "got off the bus".
fn earlier_save() -> Text {
  passages = `[{"topic":"lane"},{"topic":"gate"},{"topic":"neighbor"},{"topic":"letter"},`
    + `{"topic":"hill"},{"bend":0},{"bend":1},{"topic":"home"},{"topic":"bus"}]`
  `{"reading":{"walk":{"noticed":["message","neighbor"],"decisions":[["neighbor","pick_pears"],`
    + `["message","listen"]],"bends":["neighbor","message"],"position":0},"opened":`
    + passages
    + `,"seen":`
    + passages
    + `},"evenings":["`
    + short_way
    + `"],"left_home_with":"`
    + long_way
    + `"}`
}

fn open_tab_on(saved: Str) -> BrowserTab {
  tab = open_blank_tab()
  tab.store(:local, "the-long-way-home", saved)
  tab.visit("/")
  tab
}

// Takes a walk like no other here, to read the list at its ending.
fn listed_at_ending(tab: BrowserTab) -> List<Text> {
  click_all(tab, ["Hurry home", "Delete it, and write to her", "Go home"])
  fold_up(tab)
  tab.texts(css(".ending .sentence, .ending small"))
}

const short_tally = "1 of 4 decisions, 3 passages"
const long_tally = "2 of 4 decisions, 8 passages"

test "an earlier version's walk carries on, and its sentences stay in order" {
  tab = open_tab_on(earlier_save().replace(`"evenings":[`, `"evenings":["A newer one.",`))
  expect status_line(tab) == "You are at the bus stop." and tab.count(css(".echo")) == 2
  start_over(tab)
  go_the_short_way(tab)
  start_over(tab)
  tab.reload()
  expect listed_at_ending(tab) == [short_way, short_tally, long_way, "A newer one.", short_way]
}

test "an earlier version's walk is kept whole if it gets home again" {
  tab = open_tab_on(earlier_save())
  click_all(tab, ["Go home", "Go to the stile"])
  start_over(tab)
  expect listed_at_ending(tab) == [long_way, "2 of 4 decisions, 9 passages", short_way]
}

test "a tab that hasn't heard of another's evening doesn't erase it" {
  (stale, newer) = (open_tab("/"), open_tab("/", browser: "elsewhere"))
  go_the_long_way(newer)
  start_over(newer)
  go_the_short_way(stale)
  shelf = newer.stored(:unsent, "the-long-way-home-evenings")
  stale.store(:unsent, "the-long-way-home-evenings", shelf, is_heard: false)
  start_over(stale)
  expect listed_at_ending(stale) == [short_way, short_tally, long_way, long_tally]
}

test "an evening that there was no room to save is shelved once there is" {
  tab = open_tab("/")
  go_the_short_way(tab)
  tab.set_storage_full(true)
  start_over(tab)
  tab.set_storage_full(false)
  tab.click("got off the bus")
  tab.reload()
  expect listed_at_ending(tab) == [short_way, short_tally]
}
