import test_tabs { BrowserTab, css, open_tab, wait }
import ./helpers {
  Unmeasured, all_saved, click_all, expect_to_read_the_long_way, fold_up, go_the_long_way,
  go_the_short_way, lane, listed, long_tally, long_way, long_way_link, open_evening, open_phrases,
  save_behind_its_back, short_tally, short_way, start_over, status_line, story,
}
import ./sight { Layout }

with test_tabs, Layout = Unmeasured {}

test "a kept evening unfolds to the words that it had at home, and can't be changed" {
  tab = open_tab("/")
  go_the_long_way(tab)
  at_home = story(tab)
  fold_up(tab)
  expect not tab.is_visible("Evenings")
  tab.click("Walk it again")
  if each(false, true) { tab.click("Hurry home") }  // This leaves the walk marked in gold.
  open_evening(tab, long_way)
  expect tab.is_visible("An evening you kept") and not tab.is_visible("Start over")
  expect_to_read_the_long_way(tab, at_home)
}

test "an evening's heading, buttons and remark go by its address, and by whether it's saved" {
  (sent, keep, forget) = ("An evening sent to you", "Keep this evening", "Forget this evening")
  not_saved = "This one isn’t saved on this device. Copy a link to keep it."
  (word, is_listed, is_full, heading, can_keep, remark) = each(
    ("kept", true, false, "An evening you kept", false, "This one is kept."),
    ("kept", true, true, "An unsaved evening", true, not_saved),
    ("kept", false, false, sent, true, ""),
    ("sent", true, false, sent, true, ""),
    ("sent", true, true, sent, true, not_saved),
    ("sent", false, false, sent, true, ""),
  )

  tab = open_tab(long_way_link)
  tab.set_storage_full(is_full)
  if is_listed { tab.click(keep) }
  tab.click("Start a walk")
  tab.visit(long_way_link.replace("sent", word))
  expect tab.texts(css("h2")) == [heading] and status_line(tab) == remark
  expect tab.is_visible(keep) == can_keep and tab.is_visible(forget) == is_listed
}

test "a choice that's pressed in an evening decides nothing on the walk that's yet to start" {
  tab = open_tab("/")
  opening = story(tab)
  go_the_long_way(tab)
  start_over(tab)
  open_evening(tab, long_way)
  expect status_line(tab) == "This one is kept."
  tab.click("Unfold it all")
  saved = all_saved(tab)

  // The message is the one matter that a new walk has noticed, so only its choices could leak.
  tab.fire_event("Call her, without listening", "click")
  expect tab.texts(css("[aria-pressed=true]")) == ["Hold the ladder for her", "Just listen"]
  tab.click("Start a walk")
  expect lane(tab) == "The lane, with no bends on the hill. You are at the bus stop."
  expect tab.texts(css(".avoided button")) == ["Nell’s message"]
  expect story(tab) == opening and all_saved(tab) == saved
}

test "a reload stays on an evening, and either way back finds the walk as it was" {
  tab = open_tab("/")
  go_the_short_way(tab)
  start_over(tab)
  phrases: List<Str> = ["took the lane", "came to a green gate", "a neighbor"]
  click_all(tab, phrases)
  open_evening(tab, short_way)
  tab.click("Unfold it all")
  tab.reload()
  expect story(tab) == short_way
  if each(true, false) { tab.click("Back to my walk") } else { tab.back() }
  expect open_phrases(tab) == phrases.map(words => copy words) and tab.address() == "/"
  expect tab.texts(css(".avoided button")) == ["Mrs. Okoro", "Nell’s message"]
  expect lane(tab) == "The lane, with no bends on the hill. You are at the green gate."
}

test "evenings with one sentence are both kept, and a repeat moves to the top" {
  tab = open_tab("/")
  go_the_short_way(tab)
  start_over(tab)
  tab.click("got off the bus")
  go_the_short_way(tab)
  start_over(tab)
  expect listed(tab) == [short_way, "1 of 4 decisions, 4 passages", short_way, short_tally]
  go_the_short_way(tab)
  tab.click("got off the bus")
  start_over(tab)
  expect listed(tab) == [short_way, "1 of 4 decisions, 4 passages", short_way, short_tally]
  go_the_short_way(tab)
  start_over(tab)
  expect listed(tab) == [short_way, short_tally, short_way, "1 of 4 decisions, 4 passages"]
}

test "evenings open from the ending, each folded, and Back leads from the last to the walk" {
  tab = open_tab("/")
  go_the_short_way(tab)
  start_over(tab)
  go_the_long_way(tab)
  start_over(tab)
  click_all(tab, ["Hurry home", "Just listen", "Go home"])
  fold_up(tab)
  click_all(tab, [short_way, "Unfold it all"])
  open_evening(tab, long_way)
  expect story(tab) == long_way
  tab.click("Unfold it all")
  tab.back()
  expect tab.is_visible("Walk it again")
  tab.forward()
  expect story(tab) == long_way
}

test "opening an evening while the story is folding calls the folding off" {
  tab = open_tab("/")
  go_the_short_way(tab)
  start_over(tab)
  go_the_long_way(tab)
  before = story(tab)
  tab.click("Fold the story")
  open_evening(tab, short_way)
  wait(2s)
  tab.click("Back to my walk")
  expect story(tab) == before and status_line(tab) == "You are home."
}

test "an evening stays as it's being read while another tab walks on" {
  (reader, walker) = (open_tab("/"), open_tab("/"))
  go_the_short_way(walker)
  at_home = story(walker)
  start_over(walker)
  open_evening(reader, short_way)
  reader.click("Unfold it all")
  go_the_long_way(walker)
  start_over(walker)
  walker.click("Hurry home")
  expect story(reader) == at_home
  reader.click("Back to my walk")
  expect story(reader) == story(walker)
}

test "walking on from an evening changes only a copy, and forgetting removes only one" {
  tab = open_tab("/")
  go_the_long_way(tab)
  at_home = story(tab)
  start_over(tab)
  open_evening(tab, long_way)
  tab.click("Walk on from here")
  expect story(tab) == long_way and tab.is_visible("Walk it again")
  tab.click(
    "went two bends out of my way, picked pears with Mrs. Okoro, finally listened to my sister twice"
  )
  tab.click("Call her, without listening")
  start_over(tab)
  changed = "One October evening I got off the bus, hurried up the lane, put off my sister’s "
    + "message, went two bends out of my way, picked pears with Mrs. Okoro, finally called my "
    + "sister, and came home to make up the spare bed."
  expect listed(tab) == [changed, long_tally, long_way, long_tally]

  open_evening(tab, long_way)
  expect_to_read_the_long_way(tab, at_home)
  click_all(tab, ["Forget this evening", "Keep it"])
  expect listed(tab).size == 4
  click_all(tab, ["Forget this evening", "Forget it"])
  expect listed(tab) == [changed, long_tally] and tab.is_visible("walked home")
  tab.reload()
  expect listed(tab) == [changed, long_tally]
  open_evening(tab, changed)
  click_all(tab, ["Forget this evening", "Forget it"])
  tab.reload()
  expect not tab.is_visible("Evenings") and tab.count(css(".losses")) == 0
}

test "walking on asks before it ends a walk that's begun, and keeps that if it got home" {
  tab = open_tab("/")
  go_the_long_way(tab)
  start_over(tab)
  go_the_short_way(tab)
  tab.click("Go to the bus stop")
  open_evening(tab, long_way)
  saved = all_saved(tab)
  click_all(tab, ["Walk on from here", "Keep my walk"])
  expect all_saved(tab) == saved
  click_all(tab, ["Unfold it all", "Walk on from here", "Replace my walk"])
  expect story(tab) == long_way and listed(tab) == [short_way, short_tally, long_way, long_tally]
  tab.click("Go to the bus stop")
  expect status_line(tab) == "You are at the bus stop."
}

test "what's read from home after walking on is kept in the copy, and not in the evening itself" {
  tab = open_tab("/")
  go_the_long_way(tab)
  at_home = story(tab)
  start_over(tab)
  open_evening(tab, long_way)
  click_all(tab, ["Walk on from here", "got off the bus"])
  expect status_line(tab) == "You are home."
  start_over(tab)
  expect listed(tab) == [long_way, "2 of 4 decisions, 9 passages", long_way, long_tally]

  tab.click("Evenings")
  tab.click(css("dialog li:nth-child(2) button"))
  expect not tab.texts(css(".phrase")).has("got off the bus")
  expect_to_read_the_long_way(tab, at_home)
}

test "walking on, in a tab that's out of date, doesn't erase a newer walk unasked" {
  (stale, newer) = (open_tab("/"), open_tab("/", browser: "elsewhere"))
  go_the_short_way(stale)
  start_over(stale)
  open_evening(stale, short_way)
  newer.click("Hurry home")
  save_behind_its_back(stale, newer)
  click_all(stale, ["Walk on from here", "Walk on from here", "Keep my walk", "Back to my walk"])
  expect story(stale) == story(newer)
}

test "a second click where the way back was doesn't hurry the walker" {
  set_time_limit(2m)
  tab = open_tab("/")
  go_the_short_way(tab)
  start_over(tab)
  way_back = each("Start a walk", "Back to my walk")
  if way_back == "Back to my walk" { click_all(tab, ["got off the bus", "got off the bus"]) }
  hurry = tab.bounding_box("Hurry home")
  open_evening(tab, short_way)
  expect not tab.bounding_box(way_back).overlaps(hurry)
}
