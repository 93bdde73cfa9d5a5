import test_tabs { BrowserTab, css, open_tab, wait }
import ./helpers { click_all, find_the_letter }

with test_tabs

// The top and bottom of the part of the window where nothing covers the story.
fn clear_part(tab: BrowserTab, height: Int) -> (F64, F64) {
  (picture, bar) = (tab.bounding_box(css(".picture")), tab.bounding_box(css(".controls")))
  (if bar.x < 1.0 { picture.y + picture.height } else { 0.0 }, min(bar.y, F64(height)))
}

fn is_in_sight(tab: BrowserTab, selector: Str, height: Int) -> Bool {
  (box, (top, bottom)) = (tab.bounding_box(css(selector)), clear_part(tab, height))
  top <= box.y and box.y + box.height <= bottom
}

test "on a small phone, all of the call is in sight, and then all of a change of mind" {
  set_time_limit(2m)
  (width, height) = each((320, 568), (375, 553), (667, 375))
  tab = open_tab("/")
  tab.resize(width, height)
  tab.click("Face Nell’s message")
  for (label, last_words) in [
    ("Call her, without listening", "It left from platform two."),
    ("Just listen", "I knew how it ended."),
  ] {
    tab.click(label)
    wait(1s)
    expect tab.has_text(css(".outcome"), last_words) and is_in_sight(tab, ".outcome", height)
  }
}

test "on a phone, an outcome is in sight above a bar that shows what's still avoided" {
  set_time_limit(2m)
  (width, height) = each((320, 568), (390, 664))
  tab = open_tab("/")
  tab.resize(width, height)
  find_the_letter(tab)
  tab.click("Hold the ladder for her")
  wait(1s)
  expect is_in_sight(tab, ".outcome", height) and tab.is_visible("Face Nell’s message")
}
