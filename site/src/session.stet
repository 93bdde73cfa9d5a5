// The page's state, and all that the reader can do to it.
import ./matters { Choice }
import ./outline { Passage }
import ./reading { Reading }
import ./walk { Walk }

pub var reading = Reading()
pub live walk = @reading.walk

// The walk as it was before the story was last rewritten, by which the page marks what changed.
pub var earlier: Walk? = none

pub fn toggle(passage: Passage) {
  before = copy @walk
  if @reading.opened.has(passage) {
    @reading.close(passage)
  } else {
    @reading.open(passage)
    Window.scroll_into_view(fold_id(passage))
  }

  note_changes(before)
}

pub fn choose(choice: Choice) {
  before = copy @walk
  @reading.choose(choice)
  note_changes(before)
}

fn note_changes(before: Walk) {
  if @walk.bends != before.bends or @walk.decisions != before.decisions { @earlier = before }
}

pub fn fold_id(passage: Passage) -> HtmlName {
  match passage {
    :topic(topic) => "fold-{topic.name}"
    :bend(number) => "fold-bend-{number}"
  }
}
