import random
import test_tabs { BrowserTab, css, open_tab }
import ./helpers {
  Unmeasured, all_saved, click_all, listed, long_way, long_way_link, open_evening, start_over,
  status_line, store_shelf, store_walk,
}
import ./matters { Matter }
import ./sight { Layout }

with test_tabs, Layout = Unmeasured {}

// What a reload would list, found in another browser so as to disturb nothing.
fn listed_after_reload(tab: BrowserTab, witness: BrowserTab) -> List<Text> {
  (walk, shelf) = all_saved(tab)
  store_walk(witness, walk, is_heard: false)
  store_shelf(witness, shelf, is_heard: false)
  witness.reload()
  listed(witness, only: ".sentence")
}

fn leave(tab: BrowserTab) { tab.click(css(".way-back button")) }

fn expect_the_truth(tab: BrowserTab, lasting: [Text]) {
  shown = listed(tab, only: ".sentence")
  expect lasting.filter(sentence => not shown.has(sentence)) == []
  for sentence in shown {
    is_kept = lasting.has(sentence)
    open_evening(tab, sentence)
    expect status_line(tab).contains("This one is kept.") == is_kept
    expect status_line(tab).contains("This one isn’t saved on this device.") == not is_kept
    expect tab.has_text(css("main"), "kept") == is_kept
    expect tab.is_visible("Keep this evening") == not is_kept
    tab.click("Evenings")
    expect tab.has_text(css("dialog li", showing: sentence), "Not saved") == not is_kept
    tab.click("Close")
    leave(tab)
  }
}

test "whatever two tabs do as storage fills and empties, what's called kept is what lasts" {
  set_time_limit(3m)
  var dice = random.new(each(0..4)), is_full = false
  (tabs, witness) = ([open_tab("/"), open_tab("/")], open_tab("/", browser: "witness"))
  for _ in 0..16 {
    tab = tabs[dice.below(2)]
    before = listed(tab, only: ".sentence")
    var added: Text? = none
    match dice.below(10) {
      0..=2 => {
        is_full = not is_full
        for each_tab in tabs { each_tab.set_storage_full(is_full) }
      }
      3 => tab.reload()
      4 => {
        tab.visit(long_way_link)
        tab.click("Keep this evening")
        added = long_way
        leave(tab)
      }
      5..=7 if not before.is_empty() => {
        sentence = before[dice.below(before.size)]
        open_evening(tab, sentence)
        if tab.is_visible("Keep this evening") and dice.below(3) > 0 {
          tab.click("Keep this evening")
          added = sentence
          leave(tab)
        } else {
          click_all(tab, ["Forget this evening", "Forget it"])
        }
      }
      else => {
        click_all(tab, ["Face Nell’s message", Matter.message.choices()[dice.below(3)].label])
        tab.click("Go home")
        added = tab.texts(css(".synopsis"))[0]
        start_over(tab)
      }
    }

    lasting = listed_after_reload(tab, witness)
    if added is some(sentence) {
      expect listed(tab, only: ".sentence")[0] == sentence and (is_full or lasting.has(sentence))
    }

    for each_tab in tabs { expect_the_truth(each_tab, lasting) }
  }
}
