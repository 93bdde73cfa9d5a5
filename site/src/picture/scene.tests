import test_tabs { BrowserTab, css, open_tab, wait }
import ../helpers {
  Unmeasured, click_all, find_the_letter, go_the_short_way, open_phrases, open_tab_after,
  status_line, window_sizes,
}
import ../outline { Topic }
import ../sight { Layout }

with test_tabs, Layout = Unmeasured {}

// Where something stands in the picture, from a transform that begins "translate(X Y)".
fn spot(tab: BrowserTab, selector: Str) -> Text {
  transform = tab.attribute(css(selector), "transform") else panic("it has no transform")
  (inside, _) = (transform.strip_prefix("translate(") else "").cut(')')
  inside
}

test "the walker goes to wherever the reader lingers" {
  tab = open_tab("/")
  expect spot(tab, ".walker") == "168.0 812.0"
  tab.click("took the lane")
  tab.click("crossed the mill bridge")
  wait(200ms)
  expect tab.count(css(".walking")) == 1
  wait(4s)
  expect spot(tab, ".walker") == "250.0 632.0" and tab.count(css(".walking")) == 0
}

test "Enter and Space both press a landmark" {
  tab = open_tab("/")
  tab.press_in("Go to the mill bridge", "enter")
  expect status_line(tab) == "You are on the mill bridge."
  expect open_phrases(tab) == ["took the lane", "crossed the mill bridge"]
  tab.press_in("Go to the house", "space")
  expect status_line(tab) == "You hurried past Nell’s message, and the lane grew a bend."
}

test "hurrying bends the drawn lane and moves the house away, even in the middle of a stride" {
  tab = open_tab("/")
  straight = tab.attribute(css(".lane"), "d")
  expect spot(tab, ".house") == "336.0 388.0"
  tab.click("Hurry home")
  wait(300ms)
  tab.click("Hurry home")
  wait(5s)
  expect tab.attribute(css(".lane"), "d") != straight
  expect spot(tab, ".house") == "336.0 324.0" and spot(tab, ".walker") == "420.0 361.8"
  expect tab.attribute(css(".scene"), "aria-label")
    == "The lane, with two bends on the hill. You are at bend 2 of 2."
}

test "the house lights up when the walker is home" {
  tab = open_tab("/")
  for label in ["Hurry home", "Just listen"] { tab.click(label) }
  expect tab.count(css(".house .lit")) == 0
  tab.click("Go home")
  wait(5s)
  expect tab.count(css(".house .lit")) == 3 and spot(tab, ".walker") == spot(tab, ".house")
}

test "figures appear as the reader lingers on them" {
  tab = open_tab("/")
  expect tab.count(css(".neighbor, .dog, .heron, .scarecrow")) == 0
  click_all(tab, ["took the lane", "crossed the mill bridge", "the river, low and slow"])
  expect tab.count(css(".dog, .heron")) == 2 and tab.count(css(".neighbor, .scarecrow")) == 0
  click_all(tab, ["came to a green gate", "went along by the allotments"])
  expect tab.count(css(".neighbor, .scarecrow")) == 2
}

test "the picture shows what was decided at the gate" {
  tab = open_tab("/")
  click_all(tab, ["Walk on", "a neighbor", "Face Mrs. Okoro"])
  expect tab.count(css(".pear")) == 7 and tab.count(css(".mended, .lit")) == 0
  tab.click("Hold the ladder for her")
  expect tab.count(css(".pear")) == 2 and tab.count(css(".mended, .lit")) == 0
  tab.click("Say nothing, and mend the gate")
  expect tab.count(css(".pear")) == 7 and tab.count(css(".mended")) == 1
}

test "the cottage and the mill are lit only by the choices that lead there" {
  tab = open_tab("/")
  find_the_letter(tab)
  tab.click("Ask about that morning")
  expect tab.count(css("[aria-label='Go to the green gate'] .lit")) == 2
  expect tab.count(css(".neighbor.down")) == 1
  tab.click("Say nothing, and mend the gate")
  expect tab.count(css(".lit")) == 0 and tab.count(css(".neighbor:not(.down)")) == 1

  click_all(tab, ["crossed the mill bridge", "a black and white dog", "Face the dog"])
  tab.click("Sit down and wait with her")
  expect tab.count(css("[aria-label='Go to the mill bridge'] .lit")) == 1
  expect tab.count(css(".at-the-mill .dog")) == 1
  tab.click("Whistle, the way he did")
  expect tab.count(css(".lit")) == 0
}

test "there is one dog, who is on the bridge, at the mill or with the walker" {
  tab = open_tab("/")
  click_all(tab, ["Walk on", "Walk on", "a black and white dog", "Face the dog"])
  wait(4s)
  expect tab.count(css(".dog")) == 1 and tab.count(css(".on-the-bridge .dog")) == 1
  tab.click("Tell Tom she is his now")
  expect tab.count(css(".dog")) == 1 and tab.count(css(".at-the-mill .dog")) == 1
  tab.click("Whistle, the way he did")
  expect tab.count(css(".dog")) == 1 and tab.count(css(".walker .dog")) == 1
}

test "each bend shows what it brought round, and only the stops where something waits glow" {
  tab = open_tab("/")
  expect tab.attribute(css(".waiting"), "aria-label") == "Go to the stile"
  click_all(tab, ["Go to the allotments", "Plot Nine", "Go to the house"])
  wait(5s)
  expect tab.count(css(".echo")) == 2
  expect tab.count(css(".waiting[aria-label='Go to bend 1'] .echo-garden")) == 1
  expect tab.count(css(".waiting[aria-label='Go to bend 2'] .echo-message")) == 1
  expect tab.count(css(".waiting")) == 2

  click_all(tab, ["Sign for another year", "Go to bend 2"])
  expect tab.count(css(".waiting")) == 1 and tab.is_visible("Just listen")
  expect tab.count(css(".echo")) == 2
}

test "each of the village's landmarks has its glow, and takes the walker there" {
  tab = open_tab("/")
  for (name, glow, place) in [
    ("the stile", "384.0 466.0", "at the stile"),
    ("the allotments", "228.0 528.0", "by the allotments"),
    ("the mill bridge", "224.0 636.0", "on the mill bridge"),
    ("the green gate", "478.0 712.0", "at the green gate"),
    ("the bus stop", "76.0 804.0", "at the bus stop"),
  ] {
    expect spot(tab, "[aria-label='Go to {name}'] > :has(.beacon)") == glow
    tab.click("Go to {name}")
    expect status_line(tab) == "You are {place}."
  }
}

test "with reduced motion, the walker and the lane are in place at once" {
  set_time_limit(2m)
  tab = open_tab("/")
  tab.set_reduced_motion(true)
  click_all(tab, ["Hurry home", "Hurry home"])
  wait(100ms)
  expect spot(tab, ".house") == "336.0 324.0" and spot(tab, ".walker") == "420.0 361.8"
}

// Which way the drawn lane swings, in order, going up the hill along one of its edges.
fn swings(tab: BrowserTab) -> List<Str> {
  outline = tab.attribute(css(".lane"), "d") else panic("the lane has no outline")
  numbers = outline.words().list().filter_map(word => word.to_float())
  var sides = List<Str>()
  for point in numbers[..numbers.size / 2].chunks(2) {
    if point[1] > 445.0 or (point[0] - 336.0).abs() < 40.0 { continue }
    side = if point[0] < 336.0 { "left" } else { "right" }
    if sides.last() != side { sides.push(side) }
  }

  sides
}

test "the drawn lane swings once for each bend in the story" {
  tab = open_tab("/")
  expect swings(tab).is_empty()
  click_all(tab, ["Hurry home", "Hurry home", "Hurry home"])
  wait(6s)
  expect swings(tab) == ["left", "right", "left"]
  expect tab.count(css(".echo")) == 3 and tab.count(css(".echo .signal")) == 1
}

test "the picture shows what became of the garden, and a light for Nell if she's coming" {
  tab = open_tab("/")
  click_all(tab, ["Go to the allotments", "Plot Nine", "Face Plot Nine", "Sign for another year"])
  expect tab.count(css(".vine")) == 3 and tab.count(css(".finches")) == 0
  tab.click("Leave it all to the finches")
  expect tab.count(css(".vine")) == 0 and tab.count(css(".finches")) == 1
  go_the_short_way(tab)
  expect tab.count(css(".house .lit")) == 4 and tab.count(css(".signal")) == 0
}

// Points wherever the middle of a drawing is, whatever else may lie over it.
fn point_at_drawing(tab: BrowserTab, selector: Str) {
  (box, picture) = (tab.bounding_box(css(selector)), tab.bounding_box(css(".picture")))
  (x, y) = (box.x + box.width / 2.0 - picture.x, box.y + box.height / 2.0 - picture.y)
  tab.point_at(css(".picture"), x, y)
}

test "on a crowded hill, a click on the glowing stile goes to that bend" {
  set_time_limit(2m)
  tab = open_tab_after(reading => {
    for _ in 0..24 { reading.walk_to(reading.walk.home()) }
  })

  point_at_drawing(tab, ".waiting .echo")
  tab.pointer_down()
  tab.pointer_up()
  expect status_line(tab) == "You are at bend 24 of 24."
}

test "each landmark on the hill is its own to click, with up to fifty bends" {
  set_time_limit(2m)
  (hurries, noticed) = each((1, 0), (9, 0), (50, 0), (1, 3), (5, 3), (12, 1))
  tab = open_tab_after(reading => {
    for topic in [Topic.plot, Topic.dog, Topic.neighbor][..noticed] { reading.open(:topic(topic)) }
    for _ in 0..hurries { reading.walk_to(reading.walk.home()) }
  })

  var landmarks: List<(Text, Text)> = [("the house", ".house")]
  for number in 1..=hurries * (noticed + 1) { landmarks.push(("bend {number}", ".echo")) }
  for (name, drawing) in landmarks {
    point_at_drawing(tab, "[aria-label='Go to {name}'] {drawing}")
    expect tab.attribute(css(".stop:hover"), "aria-label") == "Go to {name}"
  }
}

const sky = "[fill='url(#sky)']"

test "on a large tablet held upright, the sentence is shown against the sky" {
  set_time_limit(2m)
  tab = open_tab("/")
  tab.resize(1024, 1366)
  tab.click("got off the bus")
  expect tab.bounding_box(css(sky)).y <= tab.bounding_box(css(".synopsis")).y
}

test "in a window of any shape, the sky leaves no gap above it or beside it" {
  set_time_limit(2m)
  tab = open_tab("/")
  var gaps = List<(Int, Int)>()
  for size in window_sizes() {
    tab.resize(size.0, size.1)
    (drawn, frame) = (tab.bounding_box(css(sky)), tab.bounding_box(css(".picture")))
    if drawn.y > frame.y or drawn.x > frame.x or drawn.x + drawn.width < frame.x + frame.width {
      gaps.push(size)
    }
  }

  expect gaps == []
}
