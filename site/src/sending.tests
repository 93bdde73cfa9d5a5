import test_tabs { BrowserTab, css, open_tab }
import ./helpers {
  Unmeasured, all_saved, click_all, expect_to_read_the_long_way, fold_up, go_the_long_way,
  go_the_short_way, listed, long_tally, long_way, long_way_link, open_phrases, open_tab_after,
  question, short_tally, short_way, start_over, status_line, story,
}
import ./samples { evening_with_bends }
import ./sight { Layout }

with test_tabs, Layout = Unmeasured {}

// What the copied link adds to the site's own address.
fn copy_a_link(tab: BrowserTab) -> Text {
  tab.click("Copy a link")
  copied = tab.copied() else panic("nothing was copied")
  (site, some(fragment)) = copied.cut('#') else panic("the link has no fragment")
  expect site.starts_with("http") and site.ends_with("/")
  "/#{fragment}"
}

// Someone in another browser, who has kept the short way and begun another walk.
fn open_visitor() -> BrowserTab {
  visitor = open_tab("/", browser: "visitor")
  go_the_short_way(visitor)
  start_over(visitor)
  visitor.click("got off the bus")
  visitor
}

const refusal = "This link doesn’t hold an evening."

test "the ending copies its sentence and its link, and says which" {
  tab = open_tab("/")
  go_the_short_way(tab)
  fold_up(tab)
  expect status_line(tab) == "It is all still in there. Open any phrase to see."
  tab.click("Copy the sentence")
  expect tab.is_visible("The sentence is copied.") and not tab.is_visible("The link is copied.")
  expect copy_a_link(tab) == "/#sent=v0001000000000000000000001001010000h"
  expect tab.is_visible("The link is copied.")
}

test "a link opens its evening in another browser, whose list it only joins by being kept" {
  (sender, visitor) = (open_tab("/"), open_visitor())
  go_the_long_way(sender)
  at_home = story(sender)
  fold_up(sender)
  expect copy_a_link(sender) == long_way_link

  visitor.visit(long_way_link)
  expect visitor.is_visible("An evening sent to you")
  expect not visitor.is_visible("Forget this evening")
  expect_to_read_the_long_way(visitor, at_home)
  visitor.click("Back to my walk")
  expect open_phrases(visitor) == ["got off the bus"]
    and listed(visitor) == [short_way, short_tally]

  for _ in 0..2 {
    visitor.visit(long_way_link)
    visitor.click("Keep this evening")
    expect visitor.is_visible("An evening you kept") and visitor.is_visible("Forget this evening")
  }

  expect listed(visitor) == [long_way, long_tally, short_way, short_tally]
  expect copy_a_link(visitor) == long_way_link
}

test "a passage that's read from home and closed again is in the ending's tally and its link" {
  sender = open_tab("/")
  go_the_short_way(sender)
  fold_up(sender)
  click_all(sender, ["got off the bus", "got off the bus"])
  expect story(sender) == short_way and sender.is_visible("Walk it again")
  expect sender.texts(css(".tally")) == ["1 of 4 decisions, 4 passages"]

  visitor = open_tab(copy_a_link(sender), browser: "visitor")
  visitor.click("Unfold it all")
  passages = visitor.texts(css(".fold"))
  expect passages.size == 4 and passages[0].starts_with("It was the last bus")
}

test "a friend is offered a walk until they've opened something, even if it's closed again" {
  tab = open_tab(each(long_way_link, long_way_link[..20]))
  address = tab.address()
  expect status_line(tab) == "" and not tab.is_visible("Back to my walk")
  click_all(tab, ["Start a walk", "got off the bus", "got off the bus"])
  expect open_phrases(tab) == [] and tab.address() == "/"
  tab.visit(address)
  expect status_line(tab) == "Your walk is as you left it."
  expect tab.is_visible("Back to my walk") and not tab.is_visible("Start a walk")

  tab.visit(long_way_link)
  saved = all_saved(tab)
  tab.click("Walk on from here")
  expect tab.is_visible("Walk on from this evening?")
  tab.click("Keep my walk")
  expect all_saved(tab) == saved
}

test "a forgotten evening's link still opens, and walking on from it keeps it only at the end" {
  tab = open_tab(long_way_link)
  click_all(tab, ["Keep this evening", "Forget this evening"])
  expect tab.is_visible("Forget this evening?")
  expect question(tab) == "It will be gone from your list. A link to it will still open."
  tab.press("escape")
  expect tab.is_visible("An evening you kept") and listed(tab) == [long_way, long_tally]
  click_all(tab, ["Forget this evening", "Forget it"])
  expect not tab.is_visible("Evenings")

  tab.visit(long_way_link)
  expect tab.is_visible("An evening sent to you")
  tab.click("Walk on from here")
  expect tab.count(css("dialog")) == 0 and not tab.is_visible("Evenings")
  tab.click("hurried up the lane")
  expect open_phrases(tab) == [
    "hurried up the lane",
    "crept past a green gate",
    "a neighbor I pretended not to see",
    "a letter I went on not answering",
  ]
  start_over(tab)
  expect listed(tab) == [long_way, long_tally]
}

test "an address that isn't a link shows the walk, and a link with no code is refused" {
  tab = open_tab("/#hello")
  expect story(tab) == story(open_tab("/")) and tab.is_visible("walked home")
  expect status_line(tab) == "Choose any underlined words to linger on."
  tab.visit("/#sent=")
  expect tab.is_visible(refusal)
}

test "a link that's cut short, or has a bend for a dog who was never noticed, changes nothing" {
  set_time_limit(2m)
  visitor = open_visitor()
  saved = all_saved(visitor)
  var broken: List<Text> = [long_way_link.replace("NM", "NdM")]
  for size in 3..long_way_link.size { broken.push(long_way_link[..size]) }
  for address in broken {
    visitor.visit(address)
    expect visitor.texts(css(".sheet, .controls button")) == [refusal, "Back to my walk"]
  }

  visitor.click("Back to my walk")
  expect all_saved(visitor) == saved and open_phrases(visitor) == ["got off the bus"]
}

test "with everything opened, a link adds under 300 characters at 50 bends, and even at 200" {
  set_time_limit(2m)
  bends = each(50, 200)
  sender = open_tab_after(reading => reading = evening_with_bends(bends).reading)
  address = copy_a_link(sender)
  visitor = open_tab(address, browser: "visitor")
  expect address.size < 300 and story(visitor) == story(sender)
  expect visitor.texts(css(".tally")) == ["4 of 4 decisions, {29 + bends} passages"]
  visitor.click("Unfold it all")
  expect visitor.count(css(".fold")) == 29 + bends
}

test "an evening of 201 bends can be kept and read, but not sent" {
  set_time_limit(2m)
  tab = open_tab_after(reading => reading = evening_with_bends(201).reading)
  sentence = story(tab)
  click_all(tab, ["Walk it again", "Evenings", sentence])
  tab.reload()
  expect story(tab) == sentence
  tab.click("Copy a link")
  expect tab.copied() is none and tab.has_text(css(".toast"), "This evening is too long to send.")

  expect open_tab(tab.address(), browser: "visitor").is_visible(refusal)
  tab.visit(tab.address().replace("kept", "sent"))
  expect tab.is_visible(refusal)
}

test "saying that the link is copied doesn't cover the way back" {
  set_time_limit(2m)
  (width, height) = each((320, 568), (1280, 800))
  (tab, way_back) = if each(true, false) {
    (open_visitor(), "Back to my walk")
  } else {
    (open_tab("/"), "Start a walk")
  }

  tab.visit(long_way_link)
  tab.resize(width, height)
  tab.click("Copy a link")
  expect not tab.bounding_box(css(".toast")).overlaps(tab.bounding_box(way_back))
}
