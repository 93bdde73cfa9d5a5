// Steps and questions that the page tests share.
import json
import page { Rect }
import test_tabs { BrowserTab, css, open_blank_tab, wait }
import ./journal { Journal }
import ./matters { Matter }
import ./outline { crossroads }
import ./reading { Reading }
import ./sight { Layout }

// With this nothing is scrolled clear of the bar, so a test can stay in the simulated browser.
pub data Unmeasured {}

pub Unmeasured is Layout {
  fn rect(self, _selector: Str) -> Rect? { none }
}

// These aren't taken from the program, since changing one there would lose what readers have saved.
const walk_key = "the-long-way-home"
const shelf_key = "the-long-way-home-evenings"

pub fn stored_walk(tab: BrowserTab) -> Text? { tab.stored(:local, walk_key) }

pub fn stored_unreadable_walk(tab: BrowserTab) -> Text? { tab.stored(:local, "{walk_key}.unread") }

pub fn stored_shelf(tab: BrowserTab) -> Text? { tab.stored(:unsent, shelf_key) }

pub fn all_saved(tab: BrowserTab) -> (Text?, Text?) { (stored_walk(tab), stored_shelf(tab)) }

pub fn store_walk(tab: BrowserTab, text: Str?, is_heard: Bool = true) {
  tab.store(:local, walk_key, text, is_heard: is_heard)
}

pub fn store_shelf(tab: BrowserTab, text: Str?, is_heard: Bool = true) {
  tab.store(:unsent, shelf_key, text, is_heard: is_heard)
}

pub fn spoil_walk(tab: BrowserTab, sound: Str, spoiled: Str) {
  saved = stored_walk(tab) else panic("nothing was saved")
  store_walk(tab, saved.replace(sound, spoiled))
}

// Saves another tab's walk unheard, as happens to a tab that the browser has frozen.
pub fn save_behind_its_back(tab: BrowserTab, other: BrowserTab) {
  store_walk(tab, stored_walk(other), is_heard: false)
}

pub fn open_tab_on(walk: Str) -> BrowserTab {
  tab = open_blank_tab()
  store_walk(tab, walk)
  tab.visit("/")
  tab
}

// Opens the page on a reading that would take too long to reach by clicking.
pub fn open_tab_after(steps: pure fn(edit Reading)) -> BrowserTab {
  var journal = Journal()
  journal.take_step(steps)
  open_tab_on(json.encode(journal))
}

// Every matter is being avoided, on the spot or at a bend.
pub fn open_tab_avoiding_all(is_late: Bool = false) -> BrowserTab {
  open_tab_after(reading => {
    // Going down the lane, and not up it, passes nothing.
    for matter in Matter.all.reversed() {
      for passage in crossroads(matter, reading.walk).path() { reading.open(passage) }
    }

    if is_late { reading.walk_to(reading.walk.home()) }
  })
}

pub fn click_all(tab: BrowserTab, labels: [Str]) {
  for label in labels { tab.click(label) }
}

pub fn find_the_letter(tab: BrowserTab) {
  click_all(tab, [
    "took the lane",
    "came to a green gate",
    "a neighbor",
    "the letter I had never answered",
  ])
}

pub fn story(tab: BrowserTab) -> Text { tab.texts(css(".story")).join("") }

pub fn status_line(tab: BrowserTab) -> Text { tab.texts(css(".controls [role=status]")).join("") }

pub fn question(tab: BrowserTab) -> Text { tab.texts(css("dialog p")).join("") }

// From a small phone to a large monitor, either way up, and then a monitor that's zoomed to 400%.
pub fn window_sizes() -> List<(Int, Int)> {
  sides: List<Int> = [320, 480, 568, 861, 1366, 2560]
  sides.flat_map(width => sides.map(height => (width, height))) + [(320, 256)]
}

pub const short_way =
  "One October evening I got off the bus, took the lane, called my sister, and came home to make "
    + "up the spare bed."

pub fn go_the_short_way(tab: BrowserTab) {
  click_all(tab, ["Face Nell’s message", "Call her, without listening", "Go home"])
}

pub const long_way =
  "One October evening I got off the bus, hurried up the lane, put off my sister’s message, went "
    + "two bends out of my way, picked pears with Mrs. Okoro, finally listened to my sister twice, "
    + "and came home humming."

pub fn go_the_long_way(tab: BrowserTab) {
  find_the_letter(tab)
  click_all(tab, ["Hurry home", "Hold the ladder for her"])
  click_all(tab, ["Face Nell’s message", "Just listen", "Go home"])
}

pub fn start_over(tab: BrowserTab) { click_all(tab, ["Start over", "Go back"]) }

pub fn fold_up(tab: BrowserTab) {
  tab.click("Fold the story")
  wait(1s)
}

pub const short_tally = "1 of 4 decisions, 3 passages"
pub const long_tally = "2 of 4 decisions, 8 passages"

pub const long_way_link = "/#sent=v1002000000110110000000000000110000NMh"

pub type ListPlace = dialog | ending

// Each sentence in the list, followed by its tally and its mark if it has them, or else `only` the
// parts that a selector matches.
pub fn listed(tab: BrowserTab, at: ListPlace = :dialog, only: Str = "*") -> List<Text> {
  if at == :ending { return tab.texts(css(".ending li > {only}")) }
  if not tab.is_visible("Evenings") { return [] }
  tab.click("Evenings")
  texts = tab.texts(css("dialog li > {only}"))
  tab.click("Close")
  texts
}

pub fn open_evening(tab: BrowserTab, sentence: Str) {
  tab.click("Evenings")
  tab.click(css("dialog button", text: sentence))
}

pub fn lane(tab: BrowserTab) -> Text? { tab.attribute(css(".scene"), "aria-label") }

pub fn open_phrases(tab: BrowserTab) -> List<Text> { tab.texts(css(".phrase[aria-expanded=true]")) }

// `at_home` is what the walk itself showed, with its eight passages open.
pub fn expect_to_read_the_long_way(tab: BrowserTab, at_home: Str) {
  saved = all_saved(tab)
  expect story(tab) == long_way and tab.texts(css(".tally")) == [long_tally]
  expect lane(tab) == "The lane, with two bends on the hill. You are home."
  expect tab.count(css(".echo")) == 2 and tab.count(css(".walking")) == 0
  expect tab.texts(css(".phrase")).map(words => words.first_bytes(14))
    == ["hurried up the", "went two bends", "came home humm"]

  tab.click("Unfold it all")
  expect tab.count(css(".fold")) == 8 and tab.count(css(".phrase")) == 8
  expect tab.count(css(".story.evening .phrase.unread")) == 8
  expect story(tab) == at_home and at_home.contains("I walked on the verge.")
  for label in ["Ask about that morning", "Go to the mill bridge", "Go to bend 1"] {
    expect tab.is_disabled(label)
    tab.fire_event(label, "click")
  }

  expect tab.texts(css("[aria-pressed=true]")) == ["Hold the ladder for her", "Just listen"]
  expect story(tab) == at_home and tab.count(css(".walking, .rewritten, .changed")) == 0
  tab.click("Fold the story")
  expect story(tab) == long_way
  tab.click("hurried up the lane")
  expect open_phrases(tab) == ["hurried up the lane"] and all_saved(tab) == saved
}
