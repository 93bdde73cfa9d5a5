// All of the page's scrolling, which keeps things clear of the picture and the bar. Other files say
// what has happened, and this one scrolls in one of two ways.
//
// - By measuring, for an outcome and for whatever has the keyboard's focus. Those have to be clear,
//   and the bar's height depends on what it says and how that wraps.
// - By margins, for a passage that's opened or walked to. The browser does this, with the heights
//   that are guessed in site/scrolling.css. A passage is read along with the story around it, and
//   measuring would leave it hard against the bar, or the top of the window.
import browser
import page { Rect }
import ./outline { Passage }

pub fn after_visit_begins() { Window.scroll("html", 0, 0) }

pub fn after_walk(to: Passage) { scroll_by_margins(to) }

// This takes both ways. A phrase that has the keyboard's focus can move out of sight as it opens or
// closes, as when the ending goes or comes back, and then measuring has the last word.
pub fn after_toggle(passage: Passage, has_opened: Bool) {
  if has_opened { scroll_by_margins(passage) }
  scroll_by_measuring(".passage:has(> :focus-visible)")
}

pub action after_choice(crossroads: Passage) {
  restart if running

  scroll_by_measuring.stop()
  await next_draw()
  outcome = span_of("#{outcome_id(crossroads)}") else return
  (some(passage), some(clear)) = (span_of("#{passage_id(crossroads)}"), clear_span()) else return
  distance = distance_to_show(outcome, clear, passage.top)

  // If there's no room for the choice as well, it mustn't take the focus out of sight.
  if span_of(".choices :focus-visible") is some(choice) and choice.top - distance < clear.top {
    Window.focus(outcome_id(crossroads))
  }

  scroll_down(distance)
}

const focused_control = "main > :not(.controls) :is(button, .phrase):focus-visible:not(dialog *)"

var last_focused: Element? = none

// The browser takes a control that's under the bar to be in sight, so its scrolling isn't enough.
pub fn after_focus() {
  // A control gets the focus again when the reader comes back from another window, and they may
  // have scrolled on from it.
  if document.active_element != @last_focused { scroll_by_measuring(focused_control) }
  @last_focused = document.active_element
}

pub fn after_bar_grows() { scroll_by_measuring(focused_control) }

pub fn fold_id(passage: Passage) -> HtmlName {
  match passage {
    :topic(topic) => "fold-{topic.name}"
    :bend(number) => "fold-bend-{number}"
  }
}

pub fn passage_id(passage: Passage) -> HtmlName { "phrase-and-{fold_id(passage)}" }

pub fn outcome_id(passage: Passage) -> HtmlName { "outcome-in-{fold_id(passage)}" }

fn scroll_by_margins(passage: Passage) { Window.scroll_into_view(passage_id(passage)) }

// This waits a frame, to come after any scrolling that the browser starts for the same event.
action scroll_by_measuring(selector: Text) {
  restart if running

  _ = await Window.next_frame()
  (some(wanted), some(clear)) = (span_of(selector), clear_span()) else return
  scroll_down(distance_to_show(wanted, clear, wanted.top))
}

// Measuring needs Chromium, so the tests that aren't about layout leave it out.
pub port Layout {
  rect(selector: Str) -> Rect?
}

pub data Measured {}

pub Measured is Layout {
  fn rect(self, selector: Str) -> Rect? { page.rect(selector) }
}

// In pixels from the top of the window.
data Span { top: Int, bottom: Int }

const margin = 12

// How far down to scroll. Any spare room goes to what leads up to the wanted part, from `context`.
fn distance_to_show(wanted: Span, clear: Span, context: Int) -> Int {
  claim if wanted.bottom - wanted.top <= clear.bottom - clear.top {
    clear.top <= wanted.top - result and wanted.bottom - result <= clear.bottom
  } else {
    wanted.top - result == clear.top
  }

  // What's in sight already stays still.
  claim if clear.top + margin <= context <= wanted.top and wanted.bottom + margin <= clear.bottom {
    result == 0
  }

  preferred = min(0, context - margin - clear.top)
  min(max(preferred, wanted.bottom + margin - clear.bottom), wanted.top - clear.top)
}

fn span_of(selector: Str) -> Span? {
  rect = try Layout.rect(selector)
  Span { top: try rect.y.floor().to_int(), bottom: try (rect.y + rect.height).ceil().to_int() }
}

// The picture only covers the story where it's a strip along the top.
fn clear_span() -> Span? {
  is_beside = (try Layout.rect("main")).x > 0.0
  top = if is_beside { 0 } else { (try span_of(".picture")).bottom }
  Span { top, bottom: min((try span_of(".controls")).top, Window.size().1) }
}

// This also stops any scrolling that's under way, which could hide what's now in sight.
fn scroll_down(distance: Int) {
  whole_page = span_of("html") else return
  Window.scroll("html", 0, distance - whole_page.top)
}
