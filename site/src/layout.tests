// That the page fits windows of every shape. What it scrolls to is in sight.tests.
import test_tabs { BrowserTab, css, open_tab }
import ./helpers {
  Unmeasured, click_all, find_the_letter, fold_up, open_tab_avoiding_all, window_sizes,
}
import ./matters { Matter }
import ./sight { Layout }

with test_tabs, Layout = Unmeasured {}

test "the deepest passage fits a phone, with everything being avoided at once" {
  set_time_limit(2m)
  tab = open_tab("/")
  tab.resize(360, 740)
  click_all(tab, ["Go to the allotments", "Plot Nine", "crossed the mill bridge"])
  click_all(tab, ["a black and white dog", "came to a green gate", "a neighbor", "Face Mrs. Okoro"])
  expect tab.count(css(".avoided button")) == 4 and not tab.overflows_horizontally(css("html"))
}

test "the choices at the gate fit a small phone held sideways" {
  set_time_limit(2m)
  tab = open_tab("/")
  tab.resize(568, 320)
  find_the_letter(tab)
  expect not tab.overflows_horizontally(css("html"))
}

fn sizes_too_narrow(tab: BrowserTab) -> List<(Int, Int)> {
  window_sizes().filter(size => {
    tab.resize(size.0, size.1)
    tab.overflows_horizontally(css("html"))
  })
}

test "nothing runs off the side of a window of any shape, with every choice shown or at the end" {
  set_time_limit(2m)
  tab = open_tab_avoiding_all()
  expect tab.count(css(".choices button")) == 12 and tab.count(css(".avoided button")) == 4
  expect sizes_too_narrow(tab) == []

  for matter in Matter.all { tab.click(matter.choices()[0].label) }
  tab.click("Go home")
  fold_up(tab)
  expect tab.is_visible("Walk it again") and sizes_too_narrow(tab) == []
}
