import test_tabs { BrowserTab, css, open_blank_tab, open_tab, wait }
import ./helpers {
  Unmeasured, click_all, find_the_letter, fold_up, go_the_long_way, go_the_short_way, listed,
  long_tally, long_way, long_way_link, open_evening, open_tab_after, open_tab_on, question,
  save_behind_its_back, short_tally, short_way, spoil_walk, start_over, status_line, store_shelf,
  store_walk, stored_shelf, stored_unreadable_walk, stored_walk, story,
}
import ./samples { evening_with_bends }
import ./sight { Layout }

with test_tabs, Layout = Unmeasured {}

test "a reload keeps the walk, its bends and what was open" {
  tab = open_tab("/")
  find_the_letter(tab)
  click_all(tab, ["Hurry home", "Hold the ladder for her"])
  before = story(tab)
  tab.reload()
  expect story(tab) == before and status_line(tab) == "You are at bend 1 of 2."
  expect tab.count(css(".echo")) == 2
}

test "two tabs take turns at the same walk" {
  (first, second) = (open_tab("/"), open_tab("/"))
  first.click("Hurry home")
  second.click("Hurry home")
  first.click("Just listen")
  expect story(first) == story(second) and status_line(second) == "You are at bend 2 of 2."
  click_all(second, ["Start over", "Go back"])
  expect first.is_visible("walked home") and first.count(css(".rewritten")) == 0
}

test "walking it again, in a tab that's out of date, doesn't erase a newer walk" {
  (stale, newer) = (open_tab("/"), open_tab("/", browser: "elsewhere"))
  go_the_short_way(stale)
  fold_up(stale)
  click_all(newer, ["Hurry home", "Just listen"])
  save_behind_its_back(stale, newer)
  stale.click("Walk it again")
  expect story(stale) == story(newer)
}

test "whatever is clicked in a tab that's out of date, it only catches up" {
  set_time_limit(2m)
  clicks = each<List<Str>>(
    ["Go to the green gate", "a neighbor"],
    ["got off the bus", "got off the bus"],
    ["Face Nell’s message", "Delete it, and write to her"],
    ["Face Nell’s message"],
    ["Walk on"],
    ["Hurry home"],
    ["Go to the stile"],
    ["Walk on", "Start over", "Go back"],
    ["Face Nell’s message", "Just listen", "Go home", "Fold the story"],
  )

  (stale, newer) = (open_tab("/"), open_tab("/", browser: "elsewhere"))
  click_all(newer, ["got off the bus", "Hurry home", "Hurry home"])
  newer.reload()
  click_all(stale, clicks[..clicks.size - 1])
  save_behind_its_back(stale, newer)
  stale.click(clicks[clicks.size - 1])
  wait(1s)
  expect stored_walk(stale) == stored_walk(newer)
  expect story(stale) == story(newer) and status_line(stale) == status_line(newer)
  expect stale.count(css(".rewritten")) == 0
}

test "a saved walk with a bend for something never noticed is set aside" {
  tab = open_tab("/")
  tab.click("Hurry home")
  spoil_walk(tab, `"bends":["message"]`, `"bends":["dog"]`)
  tab.reload()
  expect tab.is_visible("walked home")
}

test "the walk goes on when the browser can't save it" {
  tab = open_tab("/")
  tab.set_storage_full(true)
  go_the_short_way(tab)
  fold_up(tab)
  expect story(tab) == short_way
}

test "the walk goes on when the browser stops saving it partway, or what's saved can't be read" {
  tab = open_tab("/")
  tab.click("got off the bus")
  if each(true, false) { tab.set_storage_full(true) } else { store_walk(tab, "nonsense") }

  go_the_short_way(tab)
  fold_up(tab)
  expect story(tab) == short_way
}

// An earlier version saved this after the short way, the long way, and then "got off the bus".
fn earlier_save() -> Text {
  passages = `[{"topic":"lane"},{"topic":"gate"},{"topic":"neighbor"},{"topic":"letter"},`
    + `{"topic":"hill"},{"bend":0},{"bend":1},{"topic":"home"},{"topic":"bus"}]`
  `{"reading":{"walk":{"noticed":["message","neighbor"],"decisions":[["neighbor","pick_pears"],`
    + `["message","listen"]],"bends":["neighbor","message"],"position":0},"opened":`
    + passages
    + `,"seen":`
    + passages
    + `},"evenings":["`
    + short_way
    + `"],"left_home_with":"`
    + long_way
    + `"}`
}

// This walk is like no other here, so its ending lists every evening.
fn end_another_walk(tab: BrowserTab) {
  click_all(tab, ["Hurry home", "Delete it, and write to her", "Go home"])
  fold_up(tab)
}

test "an earlier version's walk carries on, and its sentences stay in order" {
  tab = open_tab_on(earlier_save().replace(`"evenings":[`, `"evenings":["A newer one.",`))
  expect status_line(tab) == "You are at the bus stop." and tab.count(css(".echo")) == 2
  start_over(tab)
  go_the_short_way(tab)
  start_over(tab)
  tab.reload()
  end_another_walk(tab)
  expect listed(tab, at: :ending) == [short_way, short_tally, long_way, "A newer one.", short_way]
}

test "an earlier version's walk is kept whole if it gets home again" {
  tab = open_tab_on(earlier_save())
  click_all(tab, ["Go home", "Go to the stile"])
  start_over(tab)
  end_another_walk(tab)
  expect listed(tab, at: :ending) == [long_way, "2 of 4 decisions, 9 passages", short_way]
}

// The page saved these after the long way, starting over, the short way and the green gate.
const walk_as_saved =
  `{"reading":{"walk":{"noticed":["message"],"decisions":[["message","call"]],"bends":[],`
    + `"position":1},"opened":[{"topic":"stile"},{"topic":"phone"},{"topic":"home"},`
    + `{"topic":"lane"},{"topic":"gate"}],"seen":[{"topic":"stile"},{"topic":"phone"},`
    + `{"topic":"home"},{"topic":"lane"},{"topic":"gate"}]},"last_at_home":{"reading":{"walk":`
    + `{"noticed":["message"],"decisions":[["message","call"]],"bends":[],"position":5},`
    + `"opened":[],"seen":[{"topic":"stile"},{"topic":"phone"},{"topic":"home"}]}},`
    + `"finished":[],"evenings":[]}`

const shelf_as_saved =
  `{"evening":{"reading":{"walk":{"noticed":["message","neighbor"],"decisions":[["neighbor",`
    + `"pick_pears"],["message","listen"]],"bends":["neighbor","message"],"position":7},`
    + `"opened":[],"seen":[{"topic":"lane"},{"topic":"gate"},{"topic":"neighbor"},`
    + `{"topic":"letter"},{"topic":"hill"},{"bend":0},{"bend":1},{"topic":"home"}]}}}`

test "a walk and a list that readers have already saved still open" {
  tab = open_tab_on(walk_as_saved)
  store_shelf(tab, shelf_as_saved, is_heard: false)
  tab.reload()
  expect status_line(tab) == "You are at the green gate." and listed(tab) == [long_way, long_tally]
  tab.click("Start over")
  expect question(tab)
    == "Your walk goes into your evenings as it last stood at home. Anything since is forgotten."
  tab.click("Go back")
  expect listed(tab) == [short_way, short_tally, long_way, long_tally]
}

test "the same steps still save the same text" {
  tab = open_tab("/")
  go_the_long_way(tab)
  start_over(tab)
  go_the_short_way(tab)
  tab.click("Go to the green gate")
  expect stored_walk(tab) == walk_as_saved and stored_shelf(tab) == shelf_as_saved
}

test "an evening that was saved as it waited for room is shelved when the page opens" {
  tab = open_tab_on(walk_as_saved.replace(`"finished":[`, `"finished":[` + shelf_as_saved))
  expect stored_walk(tab) == walk_as_saved and stored_shelf(tab) == shelf_as_saved
}

test "a tab that hasn't heard of another's evening doesn't erase it" {
  (stale, newer) = (open_tab("/"), open_tab("/", browser: "elsewhere"))
  go_the_long_way(newer)
  start_over(newer)
  go_the_short_way(stale)
  shelf = stored_shelf(newer)
  store_shelf(stale, shelf, is_heard: false)
  start_over(stale)
  end_another_walk(stale)
  expect listed(stale, at: :ending) == [short_way, short_tally, long_way, long_tally]
}

test "an evening that there was no room to save is shelved once there is" {
  tab = open_tab("/")
  go_the_short_way(tab)
  tab.set_storage_full(true)
  start_over(tab)
  tab.set_storage_full(false)
  tab.click("got off the bus")
  tab.reload()
  end_another_walk(tab)
  expect listed(tab, at: :ending) == [short_way, short_tally]
}

fn keep_both_ways(tab: BrowserTab) {
  go_the_short_way(tab)
  start_over(tab)
  go_the_long_way(tab)
  start_over(tab)
}

fn losses(tab: BrowserTab) -> List<Text> { tab.texts(css(".losses p")) }

const walk_lost = "Your saved walk couldn’t be read, so it starts again at the bus stop."

test "evenings outlast a saved walk that can't be read, and the reader is told" {
  set_time_limit(2m)
  tab = open_tab("/")
  keep_both_ways(tab)
  tab.click("Hurry home")
  expect losses(tab) == []
  saved = stored_walk(tab) else panic("nothing was saved")
  spoiled = each<Text>("nonsense", "", saved.replace(`"bends":["message"]`, `"bends":["dog"]`))
  is_heard = each(false, true)
  store_walk(tab, spoiled, is_heard: is_heard)
  if not is_heard { tab.reload() }
  expect losses(tab) == [walk_lost] and tab.is_visible("walked home")
  end_another_walk(tab)
  expect listed(tab, at: :ending) == [long_way, long_tally, short_way, short_tally]
  expect stored_unreadable_walk(tab) == spoiled
  tab.click("Dismiss")
  expect losses(tab) == []
}

test "a tab that only finds its walk spoiled at the next click says so too" {
  tab = open_tab("/")
  if each(false, true) { tab.click("Walk on") }
  spoiled = earlier_save().replace(`"position":0`, `"position":99`)
  store_walk(tab, spoiled, is_heard: false)
  tab.click("got off the bus")
  expect losses(tab) == [walk_lost]
  end_another_walk(tab)
  expect listed(tab, at: :ending) == [long_way, short_way]
}

test "an earlier version's sentences outlast its spoiled walk" {
  tab = open_tab_on(earlier_save().replace(`"position":0`, `"position":99`))
  expect losses(tab) == [walk_lost]
  store_walk(tab, "nonsense")
  tab.reload()
  end_another_walk(tab)
  expect listed(tab, at: :ending) == [long_way, short_way]
}

test "an evening that can't be read costs only itself, and the reader is told once" {
  set_time_limit(2m)
  tab = open_tab("/")
  keep_both_ways(tab)
  tab.click("got off the bus")
  shelf = stored_shelf(tab) else panic("nothing was saved")
  damage = each(`"position":3`, `"position":70`, `"posit`)
  store_shelf(tab, shelf.replace(`"position":7`, damage))
  tab.reload()
  expect losses(tab) == ["1 saved evening couldn’t be read."]
  expect tab.is_visible("the old wooden shelter")
  tab.click("Dismiss")
  tab.reload()
  expect losses(tab) == []
  end_another_walk(tab)
  expect listed(tab, at: :ending) == [short_way, short_tally]

  tab.click("Walk it again")
  tab.reload()
  expect losses(tab) == []
  end_another_walk(tab)
  expect listed(tab, at: :ending).size == 4
  expect stored_shelf(tab)?.contains("pick_pears") == true
}

test "two evenings that can't be read are counted together, and the reader is told once" {
  tab = open_tab("/")
  keep_both_ways(tab)
  store_shelf(tab, stored_shelf(tab)?.replace("position", "posit"))
  tab.reload()
  expect losses(tab) == ["2 saved evenings couldn’t be read."] and not tab.is_visible("Evenings")
  tab.click("Dismiss")
  tab.reload()
  expect losses(tab) == []
}

test "the walk carries on if only the evening that it last had at home can't be read" {
  tab = open_tab("/")
  go_the_short_way(tab)
  tab.click("Go to the bus stop")
  spoil_walk(tab, `"position":5`, `"position":4`)
  expect losses(tab) == ["1 saved evening couldn’t be read."]
  expect tab.is_visible("called my sister") and tab.is_visible("the old wooden shelter")
}

test "an evening that's lost from the list and one that's lost from the walk are counted together" {
  tab = open_tab_on(walk_as_saved)
  store_shelf(tab, "nonsense")
  spoil_walk(tab, `"position":5`, `"position":4`)
  expect losses(tab) == ["2 saved evenings couldn’t be read."]
}

test "a new walk goes on after a spoiled one is dismissed, even if it can't be saved" {
  tab = open_blank_tab()
  spoiled = each<Text>("nonsense", earlier_save().replace(`"position":0`, `"position":99`))
  store_walk(tab, spoiled)
  tab.set_storage_full(each(false, true))
  tab.visit("/")
  tab.click(css(".losses button"))
  go_the_short_way(tab)
  expect status_line(tab) == "You are home." and losses(tab) == []
}

test "an earlier version's sentences don't open" {
  tab = open_tab_on(earlier_save())
  start_over(tab)
  expect listed(tab) == [long_way, short_way]
  tab.click("Evenings")
  expect tab.texts(css("dialog button")) == ["Close"]
}

test "evenings still unfold after the saved walk is spoiled" {
  tab = open_tab("/")
  keep_both_ways(tab)
  store_walk(tab, "nonsense", is_heard: false)
  tab.reload()
  for (sentence, passages) in [(short_way, 3), (long_way, 8)] {
    open_evening(tab, sentence)
    tab.click("Unfold it all")
    expect tab.count(css(".fold")) == passages
  }
}

test "an evening that's forgotten while it waits for room doesn't come back" {
  tab = open_tab("/")
  go_the_short_way(tab)
  tab.set_storage_full(true)
  start_over(tab)
  open_evening(tab, short_way)
  click_all(tab, ["Forget this evening", "Forget it"])
  tab.set_storage_full(false)
  go_the_long_way(tab)
  start_over(tab)
  tab.reload()
  expect listed(tab) == [long_way, long_tally]
}

test "a walk that's spoiled at home is kept with the last passage that was read there" {
  tab = open_tab("/")
  go_the_short_way(tab)
  tab.click("got off the bus")
  spoil_walk(tab, `"opened":[{`, `"opened":[0,{`)
  expect losses(tab) == [walk_lost] and listed(tab) == [short_way, "1 of 4 decisions, 4 passages"]
}

const not_saved = "This one isn’t saved on this device. Copy a link to keep it."

fn dismiss_any_warning(tab: BrowserTab) {
  if tab.is_visible("Dismiss") { tab.click("Dismiss") }
}

test "an evening that couldn't be saved opens, but only one that was saved is called kept" {
  tab = open_tab("/")
  go_the_short_way(tab)
  start_over(tab)
  tab.set_storage_full(true)
  go_the_long_way(tab)
  fold_up(tab)
  tab.click("Dismiss")
  tab.click("Walk it again")
  dismiss_any_warning(tab)
  open_evening(tab, long_way)
  expect status_line(tab) == not_saved and not tab.screen().contains("you kept")
  expect tab.is_visible("Keep this evening")
  expect listed(tab) == [long_way, long_tally, "Not saved", short_way, short_tally]
  tab.click("Copy a link")
  expect tab.copied()?.ends_with(long_way_link) == true

  open_evening(tab, short_way)
  expect status_line(tab) == "This one is kept." and tab.is_visible("An evening you kept")
  tab.click("Start a walk")
  end_another_walk(tab)
  expect listed(tab, at: :ending) == [long_way, long_tally, "Not saved", short_way, short_tally]
  tab.reload()
  expect listed(tab) == [short_way, short_tally]
}

test "a link's evening isn't called kept until there's room to keep it" {
  tab = open_tab("/")
  tab.set_storage_full(true)
  tab.visit(long_way_link)
  tab.click("Keep this evening")
  expect status_line(tab) == not_saved
  tab.click("Dismiss")
  expect status_line(tab) == not_saved and listed(tab) == [long_way, long_tally, "Not saved"]

  tab.set_storage_full(false)
  tab.click("Keep this evening")
  expect status_line(tab) == "This one is kept." and listed(tab) == [long_way, long_tally]
  tab.reload()
  expect listed(tab) == [long_way, long_tally]
}

test "after a reload, an evening that there was no room to keep is only one that was sent" {
  tab = open_tab("/")
  tab.set_storage_full(true)
  tab.visit(long_way_link)
  tab.click("Keep this evening")
  expect tab.texts(css("h2")) == ["An unsaved evening"]
  tab.reload()
  expect tab.texts(css("h2")) == ["An evening sent to you"] and tab.is_visible("Keep this evening")
  expect not tab.is_visible("Forget this evening") and not tab.is_visible("Evenings")
}

test "an unsaved evening can be kept after another tab has made room" {
  (tab, other) = (open_tab("/"), open_tab("/"))
  go_the_short_way(tab)
  start_over(tab)
  tab.set_storage_full(true)
  tab.visit(long_way_link)
  tab.click("Keep this evening")
  tab.set_storage_full(false)
  open_evening(other, short_way)
  click_all(other, ["Forget this evening", "Forget it"])
  expect listed(tab) == [long_way, long_tally, "Not saved"]
  tab.click("Keep this evening")
  expect status_line(tab) == "This one is kept." and listed(other) == [long_way, long_tally]
}

test "a link isn't suggested for an unsaved evening that's too long to send" {
  set_time_limit(2m)
  tab = open_tab_after(reading => reading = evening_with_bends(201).reading)
  sentence = story(tab)
  tab.set_storage_full(true)
  click_all(tab, ["Walk it again", "Evenings", sentence])
  expect status_line(tab) == "This one isn’t saved on this device." and story(tab) == sentence
}
