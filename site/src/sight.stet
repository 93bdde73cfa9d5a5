// Scrolls things clear of the picture and the bar. Those are measured, since the bar's height
// depends on what it says and how that wraps.
import browser
import page { Rect }

// Measuring needs Chromium, so the tests that aren't about layout leave it out.
pub port Layout {
  rect(selector: Str) -> Rect?
}

pub data Measured {}

pub Measured is Layout {
  fn rect(self, selector: Str) -> Rect? { page.rect(selector) }
}

// In pixels from the top of the window.
data Span { top: Int, bottom: Int }

const margin = 12

// How far down to scroll. Any spare room goes to what leads up to the wanted part, from `context`.
fn distance_to_show(wanted: Span, clear: Span, context: Int) -> Int {
  claim if wanted.bottom - wanted.top <= clear.bottom - clear.top {
    clear.top <= wanted.top - result and wanted.bottom - result <= clear.bottom
  } else {
    wanted.top - result == clear.top
  }

  // What's in sight already stays still.
  claim if clear.top + margin <= context <= wanted.top and wanted.bottom + margin <= clear.bottom {
    result == 0
  }

  preferred = min(0, context - margin - clear.top)
  min(max(preferred, wanted.bottom + margin - clear.bottom), wanted.top - clear.top)
}

fn span_of(selector: Str) -> Span? {
  rect = try Layout.rect(selector)
  Span { top: try rect.y.floor().to_int(), bottom: try (rect.y + rect.height).ceil().to_int() }
}

// The picture only covers the story where it's a strip along the top.
fn clear_span() -> Span? {
  is_beside = (try Layout.rect("main")).x > 0.0
  top = if is_beside { 0 } else { (try span_of(".picture")).bottom }
  Span { top, bottom: min((try span_of(".controls")).top, Window.size().1) }
}

// This also stops any scrolling that's under way, which could hide what's now in sight.
fn scroll_by(distance: Int) {
  whole_page = span_of("html") else return
  Window.scroll("html", 0, distance - whole_page.top)
}

pub action show_outcome(outcome_id: HtmlName, passage_id: HtmlName) {
  restart if running

  show.stop()
  await next_draw()
  (some(outcome), some(passage), some(clear)) =
    (span_of("#{outcome_id}"), span_of("#{passage_id}"), clear_span()) else return
  distance = distance_to_show(outcome, clear, passage.top)

  // If there's no room for the choice as well, it mustn't take the focus out of sight.
  if span_of(".choices :focus-visible") is some(choice) and choice.top - distance < clear.top {
    Window.focus(outcome_id)
  }

  scroll_by(distance)
}

var last_focused: Element? = none

// A control gets the focus again when the reader comes back from another window, and they may have
// scrolled on from it.
pub fn follow_focus() {
  if document.active_element != @last_focused { show_focus() }
  @last_focused = document.active_element
}

// The browser takes a control that's under the bar to be in sight, so its scrolling isn't enough.
pub fn show_focus() {
  show("main > :not(.controls) :is(button, .phrase):focus-visible:not(dialog *)")
}

// A phrase can move as it opens or closes, as when the ending goes or comes back.
pub fn show_focused_passage() { show(".passage:has(> :focus-visible)") }

// This waits a frame, to come after any scrolling that the browser starts for the same event.
action show(selector: Text) {
  restart if running

  _ = await Window.next_frame()
  (some(wanted), some(clear)) = (span_of(selector), clear_span()) else return
  scroll_by(distance_to_show(wanted, clear, wanted.top))
}
