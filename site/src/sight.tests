// Only in these tests does the page measure itself, as it does for a reader.
import test_tabs { BrowserTab, css, open_tab, wait }
import ./helpers {
  click_all, find_the_letter, fold_up, go_the_long_way, go_the_short_way, long_way_link,
  open_tab_avoiding_all, short_way, start_over,
}
import ./matters { Matter }

with test_tabs

// What's too tall to be shown whole can still have its first line at the top.
type InSight = whole | from_its_top | covered

// The story has the part of the window between the picture and the bar, and the bar has the rest.
fn in_sight(tab: BrowserTab, selector: Str, height: Int) -> InSight {
  (picture, bar) = (tab.bounding_box(css(".picture")), tab.bounding_box(css(".controls")))
  is_on_bar = tab.count(css(".controls {selector}")) > 0
  top = if bar.x < 1.0 { picture.y + picture.height } else { 0.0 }
  bottom = if is_on_bar { F64(height) } else { min(bar.y, F64(height)) }
  box = tab.bounding_box(css(selector))
  if box.y < top { return :covered }
  if box.y + box.height <= bottom { return :whole }
  if box.y < top + 2.0 { :from_its_top } else { :covered }
}

test "on a small phone, all of the call is in sight, and then all of a change of mind" {
  set_time_limit(2m)
  (width, height) = each((320, 568), (375, 553), (667, 375))
  tab = open_tab("/")
  tab.resize(width, height)
  tab.click("Face Nell’s message")
  for (label, last_words) in [
    ("Call her, without listening", "It left from platform two."),
    ("Just listen", "I knew how it ended."),
  ] {
    tab.click(label)
    wait(1s)
    expect tab.has_text(css(".outcome"), last_words) and in_sight(tab, ".outcome", height) == :whole
  }
}

test "on a phone, an outcome is in sight above a bar that shows what's still avoided" {
  set_time_limit(2m)
  (width, height) = each((320, 568), (390, 664))
  tab = open_tab("/")
  tab.resize(width, height)
  find_the_letter(tab)
  tab.click("Hold the ladder for her")
  wait(1s)
  expect in_sight(tab, ".outcome", height) == :whole and tab.is_visible("Face Nell’s message")
}

// These have each of the layouts, and the last three are too small for some outcomes.
const windows = [(1280, 800), (600, 600), (320, 568), (568, 320), (320, 420), (320, 256)]

test "after any choice, its outcome is in sight, or else its first line is at the top" {
  set_time_limit(3m)
  (number, is_late) = (each(0..windows.size), each(false, true))
  (width, height) = windows[number]
  tab = open_tab_avoiding_all(is_late: is_late)
  tab.set_reduced_motion(true)
  tab.resize(width, height)
  for matter in Matter.all {
    tab.click("Face {matter.title}")
    outcome = "[aria-label='What to do about {matter.title}'] + .outcome"
    for pick, choice in matter.choices() {
      // The reader may have scrolled either way from the choice that has the focus.
      tab.focus(choice.label)
      wait(50ms)
      tab.scroll_by(css("html"), 0.0, [0.0, 400.0, -400.0][(pick + number) % 3])
      tab.press("enter")
      wait(50ms)
      expect (choice, in_sight(tab, outcome, height) != :covered) == (choice, true)
    }
  }
}

// A landmark has to be in the part of the picture that shows, and anything else clear of it and the
// bar.
fn expect_focus_in_sight(tab: BrowserTab, height: Int) {
  wait(1s)
  if tab.count(css(":is(button, [role=button], .outcome):focus")) == 0 { return }
  (name, strip) = (tab.name_of(css(":focus")), tab.bounding_box(css(".picture")).height)
  if tab.count(css(".stop:focus")) == 1 {
    box = tab.bounding_box(css(".stop:focus .beacon"))
    expect (name, 0.0 < box.y + box.height / 2.0 < strip) == (name, true)
  } else {
    expect (name, in_sight(tab, ":focus", height)) == (name, :whole)
  }
}

test "on a phone, the picture hides nothing that's tabbed to" {
  set_time_limit(3m)
  (width, height) = each((390, 800), (320, 568))
  tab = open_tab("/")
  tab.resize(width, height)
  find_the_letter(tab)
  for _ in 0..tab.count(css("button, [role=button]")) + 2 {
    tab.press("shift+tab")
    expect_focus_in_sight(tab, height)
  }
}

test "on a phone, a button that's partly under the picture comes out when it's tabbed to" {
  set_time_limit(2m)
  tab = open_tab("/")
  tab.resize(320, 568)
  tab.click("got off the bus")
  tab.scroll_by(css("html"), 0.0, -2000.0)
  tab.scroll_by(css("html"), 0.0, 22.0)
  tab.press("shift+tab")
  expect tab.is_focused("Start over")
  expect_focus_in_sight(tab, 568)
}

test "on a phone, a long phrase stays clear of the picture as it opens and closes" {
  set_time_limit(2m)
  tab = open_tab("/")
  tab.resize(320, 568)
  go_the_long_way(tab)
  fold_up(tab)
  phrases = tab.texts(css(".phrase"))
  for phrase in [phrases[1], phrases[3]] {
    tab.focus(phrase)
    for _ in 0..2 {
      tab.press("enter")
      expect_focus_in_sight(tab, 568)
    }
  }
}

test "on a phone, a choice stays clear of the picture as it rewrites the story" {
  set_time_limit(2m)
  tab = open_tab("/")
  tab.resize(320, 568)
  find_the_letter(tab)
  if each(false, true) { tab.click("Hurry home") }
  for choice in Matter.neighbor.choices().reversed() {
    wait(1s)
    tab.press_in(choice.label, "enter")
    expect_focus_in_sight(tab, 568)
  }
}

test "a choice keeps the focus, unless there's no room for it above its outcome" {
  set_time_limit(2m)
  (width, height, focused) = each((390, 664, "[aria-pressed=true]"), (320, 568, ".outcome"))
  tab = open_tab("/")
  tab.resize(width, height)
  find_the_letter(tab)
  tab.press_in("Hold the ladder for her", "enter")
  wait(1s)
  expect tab.is_focused(css(focused)) and in_sight(tab, focused, height) == :whole
  expect in_sight(tab, ".outcome", height) == :whole
}

fn reach_the_second_ending(tab: BrowserTab) {
  go_the_short_way(tab)
  start_over(tab)
  go_the_long_way(tab)
  fold_up(tab)
}

test "on a phone, the ending's buttons are clear of the bar as they're tabbed to, either way" {
  set_time_limit(2m)
  (width, height) = each((390, 664), (320, 568), (667, 375))
  tab = open_tab("/")
  tab.resize(width, height)
  reach_the_second_ending(tab)
  for _ in tab.texts(css(".phrase")) { tab.press("tab") }
  buttons: List<Str> = ["Copy the sentence", "Copy a link", "Walk it again", short_way]
  for key in ["tab", "shift+tab"] {
    for label in if key == "tab" { buttons } else { buttons.reversed() } {
      tab.press(key)
      wait(1s)
      expect tab.is_focused(label) and in_sight(tab, ":focus", height) == :whole
    }

    tab.press(key)
  }
}

type Screen = walk | ending | evening

// The walk and the evening have the tallest bars that they can.
fn open_screen(screen: Screen) -> BrowserTab {
  tab = if screen == :walk { open_tab_avoiding_all() } else { open_tab("/") }
  match screen {
    :walk => tab.click("Hurry home")
    :ending => reach_the_second_ending(tab)
    :evening => {
      tab.click("got off the bus")
      tab.set_storage_full(true)
      tab.visit(long_way_link)
      click_all(tab, ["Keep this evening", "Dismiss", "Unfold it all"])
    }
  }

  tab.set_reduced_motion(true)
  tab
}

test "on any screen, each control that's tabbed to is clear of the bar and the picture" {
  set_time_limit(3m)
  (width, height) = each((600, 600), (320, 568), (568, 320))
  tab = open_screen(each(Screen.all))
  tab.resize(width, height)
  others = tab.count(css("main > :not(.controls) :is(button, [role=button])")) - 1
  tab.focus(css("header > button:first-of-type"))
  for key in ["tab", "shift+tab"] {
    for _ in 0..others {
      tab.press(key)
      wait(50ms)
      name = tab.name_of(css(":focus"))
      expect (name, in_sight(tab, ":focus", height) != :covered) == (name, true)
    }
  }
}

test "a phrase that's opened or closed by the keyboard stays clear, even as the ending returns" {
  set_time_limit(3m)
  (width, height) = each((600, 600), (320, 568), (568, 320))
  tab = open_screen(:ending)
  tab.resize(width, height)
  for _ in tab.texts(css(".phrase")) {
    for key in ["tab", "enter", "enter"] {
      tab.press(key)
      wait(1s)
      name = tab.name_of(css(".phrase:focus"))
      expect (name, key, in_sight(tab, ":focus", height) != :covered) == (name, key, true)
    }
  }
}

test "the bar doesn't grow over the button that couldn't keep an evening" {
  set_time_limit(2m)
  tab = open_tab("/")
  tab.click("got off the bus")
  tab.set_storage_full(true)
  tab.resize(320, 568)
  tab.visit(long_way_link)
  tab.focus("came home humming")
  for key in ["tab", "enter"] {
    tab.press(key)
    wait(1s)
    expect tab.is_focused("Keep this evening") and in_sight(tab, ":focus", 568) == :whole
  }
}

test "coming back to the window doesn't scroll back to the control that has the focus" {
  set_time_limit(2m)
  tab = open_screen(:walk)
  tab.press_in("got off the bus", "tab")
  wait(1s)
  tab.scroll_by(css("html"), 0.0, 600.0)
  tab.fire_event(css(":focus"), "focusin")
  wait(1s)
  expect in_sight(tab, ":focus", 800) != :whole
}

test "clicking about at random breaks nothing" {
  set_time_limit(2m)
  open_tab("/").run_random_steps(80)
}
