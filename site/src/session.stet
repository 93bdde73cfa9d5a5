// The page's state, and all that the reader can do to it.
import ./matters { Choice, Matter }
import ./outline { Passage, crossroads, passage_at }
import ./reading { Reading }
import ./saving
import ./walk { Walk }

// What the reader's last step did to the story.
pub type News = nothing | hurried_past(List<Matter>) | decided

pub live reading = saving.in_progress
pub live walk = @reading.walk
pub live is_ended = @walk.is_home() and @reading.is_folded()
pub var news = News.nothing

// The walk as it was before the story was last rewritten, by which the page marks what changed.
pub var earlier: Walk? = none

pub fn toggle(passage: Passage) {
  if @reading.opened.has(passage) { return take_step(reading => reading.close(passage)) }
  take_step(reading => reading.open(passage))
  Window.scroll_into_view(fold_id(passage))
}

pub fn choose(choice: Choice) {
  take_step(reading => reading.choose(choice))
  Window.scroll_into_view(fold_id(crossroads(choice.matter, @walk)))
}

pub fn walk_to(stop: Int) {
  take_step(reading => reading.walk_to(stop))
  Window.scroll_into_view(fold_id(passage_at(@walk.position, @walk)))
}

pub fn face(matter: Matter) {
  take_step(reading => reading.face(matter))
  Window.scroll_into_view(fold_id(crossroads(matter, @walk)))
}

// The passages shut on the page first, and any other step in that time calls the folding off.
pub action fold() {
  skip if running

  await sleep(900ms)
  _ = saving.change_walk(journal => journal.take_step(reading => reading.fold()))
  forget_changes()
  Window.focus("ending")
}

pub fn start_over() {
  fold.stop()
  _ = saving.change_walk(journal => journal.start_over())
  forget_changes()
  Window.focus("sheet")
}

pub fn follow_other_tab() {
  fold.stop()
  forget_changes()
}

fn forget_changes() {
  @news = :nothing
  @earlier = none
}

fn take_step(step: pure fn(edit Reading)) {
  fold.stop()
  before = copy @walk
  if not saving.change_walk(journal => journal.take_step(step)) { return forget_changes() }
  @news = what_changed(before, @walk)
  if @news != :nothing { @earlier = before }
}

fn what_changed(before: Walk, after: Walk) -> News {
  if after.bends.size > before.bends.size { return :hurried_past(after.bends[before.bends.size..]) }
  if after.decisions != before.decisions { :decided } else { :nothing }
}

pub fn fold_id(passage: Passage) -> HtmlName {
  match passage {
    :topic(topic) => "fold-{topic.name}"
    :bend(number) => "fold-bend-{number}"
  }
}
