import test_tabs { BrowserTab, css, open_tab, wait }
import ./helpers { find_the_letter, open_tab_after }
import ./matters { Matter }
import ./outline { crossroads }

with test_tabs

// The top and bottom of the part of the window where nothing covers the story.
fn clear_part(tab: BrowserTab, height: Int) -> (F64, F64) {
  (picture, bar) = (tab.bounding_box(css(".picture")), tab.bounding_box(css(".controls")))
  (if bar.x < 1.0 { picture.y + picture.height } else { 0.0 }, min(bar.y, F64(height)))
}

fn is_in_sight(tab: BrowserTab, selector: Str, height: Int) -> Bool {
  (box, (top, bottom)) = (tab.bounding_box(css(selector)), clear_part(tab, height))
  top <= box.y and box.y + box.height <= bottom
}

test "on a small phone, all of the call is in sight, and then all of a change of mind" {
  set_time_limit(2m)
  (width, height) = each((320, 568), (375, 553), (667, 375))
  tab = open_tab("/")
  tab.resize(width, height)
  tab.click("Face Nell’s message")
  for (label, last_words) in [
    ("Call her, without listening", "It left from platform two."),
    ("Just listen", "I knew how it ended."),
  ] {
    tab.click(label)
    wait(1s)
    expect tab.has_text(css(".outcome"), last_words) and is_in_sight(tab, ".outcome", height)
  }
}

test "on a phone, an outcome is in sight above a bar that shows what's still avoided" {
  set_time_limit(2m)
  (width, height) = each((320, 568), (390, 664))
  tab = open_tab("/")
  tab.resize(width, height)
  find_the_letter(tab)
  tab.click("Hold the ladder for her")
  wait(1s)
  expect is_in_sight(tab, ".outcome", height) and tab.is_visible("Face Nell’s message")
}

// Every matter is being avoided, on the spot or at a bend.
fn open_tab_avoiding_all(is_late: Bool) -> BrowserTab {
  tab = open_tab_after(reading => {
    for matter in Matter.all.reversed() {
      for passage in crossroads(matter, reading.walk).path() { reading.open(passage) }
    }

    if is_late { reading.walk_to(reading.walk.home()) }
  })

  tab.set_reduced_motion(true)
  tab
}

// These have each of the layouts, and the last three are too small for some outcomes.
const windows = [(1280, 800), (600, 600), (320, 568), (568, 320), (320, 420), (320, 256)]

test "after any choice, its outcome is in sight, or else its first line is at the top" {
  set_time_limit(3m)
  (number, is_late) = (each(0..windows.size), each(false, true))
  (width, height) = windows[number]
  tab = open_tab_avoiding_all(is_late)
  tab.resize(width, height)
  for matter in Matter.all {
    tab.click("Face {matter.title}")
    outcome = "[aria-label='What to do about {matter.title}'] + .outcome"
    for pick, choice in matter.choices() {
      // The reader may have scrolled either way from the choice that has the focus.
      tab.focus(choice.label)
      wait(50ms)
      tab.scroll_by(css("html"), 0.0, [0.0, 400.0, -400.0][(pick + number) % 3])
      tab.press("enter")
      wait(50ms)
      (box, (top, bottom)) = (tab.bounding_box(css(outcome)), clear_part(tab, height))
      is_from_the_top = box.y + box.height > bottom and top <= box.y < top + 2.0
      expect (choice, is_in_sight(tab, outcome, height) or is_from_the_top) == (choice, true)
    }
  }
}
