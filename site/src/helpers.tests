// Steps and questions that the page tests share.
import test_tabs { BrowserTab, css, wait }

pub fn click_all(tab: BrowserTab, labels: [Str]) {
  for label in labels { tab.click(label) }
}

pub fn find_the_letter(tab: BrowserTab) {
  click_all(tab, [
    "took the lane",
    "came to a green gate",
    "a neighbor",
    "the letter I had never answered",
  ])
}

pub fn story(tab: BrowserTab) -> Text { tab.texts(css(".story")).join("") }

pub fn status_line(tab: BrowserTab) -> Text { tab.texts(css(".controls [role=status]")).join("") }

pub const short_way =
  "One October evening I got off the bus, took the lane, called my sister, and came home to make "
    + "up the spare bed."

pub fn go_the_short_way(tab: BrowserTab) {
  click_all(tab, ["Face Nell’s message", "Call her, without listening", "Go home"])
}

pub fn fold_up(tab: BrowserTab) {
  tab.click("Fold the story")
  wait(1s)
}
