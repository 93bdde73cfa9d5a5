import test_tabs { css, open_tab, wait }
import ./helpers { Unmeasured, click_all, find_the_letter, status_line, story }
import ./sight { Layout }

with test_tabs, Layout = Unmeasured {}

test "walking on visits each stop in turn, and warns before hurrying past something" {
  tab = open_tab("/")
  expect status_line(tab) == "Choose any underlined words to linger on."
  for place in ["at the green gate", "on the mill bridge", "by the allotments", "at the stile"] {
    tab.click("Walk on")
    expect status_line(tab) == "You are {place}."
  }

  tab.click("Hurry past")
  expect status_line(tab) == "You hurried past Nell’s message, and the lane grew a bend."
  expect tab.is_visible("Just listen") and not tab.is_visible("Walk on")
}

test "hurrying home brings round everything that was noticed, and nothing else" {
  tab = open_tab("/")
  click_all(tab, [
    "took the lane", "went along by the allotments", "Plot Nine", "crossed the mill bridge",
    "came to a green gate", "a neighbor",
  ])
  expect tab.texts(css(".avoided button")) == ["Mrs. Okoro", "Plot Nine", "Nell’s message"]
  tab.click("Hurry home")
  expect status_line(tab)
    == "You hurried past Mrs. Okoro, Plot Nine and Nell’s message, and the lane grew three bends."
  expect tab.texts(css("#fold-hill .phrase")) == [
    "bent left and brought me back to the green gate",
    "bent right and brought me back to Plot Nine",
    "bent left and brought me back to the stile",
  ]
  expect tab.is_visible("was still not home")
}

test "skipping ahead in the text moves a decision to a bend, where it can be faced" {
  tab = open_tab("/")
  find_the_letter(tab)
  tab.click("crossed the mill bridge")
  expect status_line(tab) == "You hurried past Mrs. Okoro, and the lane grew a bend."
  expect tab.texts(css("#fold-letter .outcome")) == ["I walked on the verge."]
  expect tab.count(css(".choices")) == 0

  click_all(tab, ["Face Nell’s message", "Just listen", "Face Mrs. Okoro"])
  expect status_line(tab) == "You are at bend 1 of 1."
  click_all(tab, ["Hold the ladder for her", "Go home"])
  expect status_line(tab) == "You are home." and tab.is_visible("came home humming")
  expect tab.texts(css("#fold-letter .outcome")) == ["I walked on the verge."]
}

test "making the same choice twice changes nothing more" {
  tab = open_tab("/")
  click_all(tab, ["Face Nell’s message", "Just listen"])
  expect status_line(tab) == "That rewrote the story. What changed is marked in gold."
  (text, marks) = (story(tab), tab.texts(css(".rewritten")))
  tab.click("Just listen")
  expect story(tab) == text and tab.texts(css(".rewritten")) == marks
}

test "the decision at a new bend is brought into view, clear of the bar" {
  set_time_limit(2m)
  tab = open_tab("/")
  tab.resize(1440, 900)
  click_all(tab, [
    "got off the bus",
    "Walk on",
    "a neighbor",
    "Hurry past",
    "a black and white dog",
  ])
  tab.click("Hurry home")
  wait(3s)
  choices = tab.bounding_box(css(".choices"))
  expect 0.0 < choices.y and choices.y + choices.height < tab.bounding_box(css(".controls")).y
}

test "on a phone, all four avoided matters can be read and pressed, and so can the story" {
  set_time_limit(2m)
  (width, height) = each((390, 800), (320, 568))
  tab = open_tab("/")
  tab.resize(width, height)
  click_all(tab, ["took the lane", "went along by the allotments", "Plot Nine"])
  click_all(tab, ["crossed the mill bridge", "a black and white dog"])
  click_all(tab, ["came to a green gate", "a neighbor"])
  buttons = tab.bounding_boxes(css(".controls button"))
  expect buttons.size == 6 and not tab.overflows_horizontally(css(".bar"))
  for box in buttons {
    expect 0.0 <= box.x and box.x + box.width <= F64(width) and box.y + box.height <= F64(height)
    expect buttons.count(other => other.overlaps(box)) == 1
  }

  // That leaves ten lines of the story, at 25 pixels each.
  expect tab.bounding_box(css(".controls")).y - tab.bounding_box(css(".picture")).height > 250.0
  click_all(tab, ["Face Mrs. Okoro", "Ask about that morning", "Face the dog"])
  click_all(tab, ["Tell Tom she is his now", "Face Plot Nine", "Sign for another year"])
  click_all(tab, ["Face Nell’s message", "Just listen"])
  expect tab.is_visible("Go home")
}
