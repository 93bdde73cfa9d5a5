// The page's state, and all that the reader can do to it.
import ./evening { Evening }
import ./matters { Choice, Matter }
import ./outline { Passage, crossroads, passage_at }
import ./reading { Reading }
import ./saved_journal
import ./saving
import ./sight
import ./visit
import ./walk { Walk }

// What the reader's last step did to the story.
pub type News = nothing | hurried_past(List<Matter>) | decided

// What the page shows: an evening while one is being read, and otherwise the walk in progress.
pub live reading = if visit.is_on { visit.reading } else { saved_journal.reading }
pub live walk = @reading.walk
pub live is_ended = not visit.is_on and @walk.is_home() and @reading.is_folded()
pub var news = News.nothing

// The walk as it was before the story was last rewritten, by which the page marks what changed.
pub var earlier: Walk? = none

task set_the_walk_aside {
  run while visit.is_on
  restart on visit.evening

  interrupt()
  Window.focus("sheet")
  sight.after_visit_begins()
}

pub fn toggle(passage: Passage) {
  was_open = @reading.opened.has(passage)
  if visit.is_on {
    visit.toggle(passage)
  } else {
    take_step(reading => if was_open { reading.close(passage) } else { reading.open(passage) })
  }

  sight.after_toggle(passage, has_opened: not was_open)
}

pub fn choose(choice: Choice) {
  if visit.is_on { return }
  take_step(reading => reading.choose(choice))
  sight.after_choice(crossroads(choice.matter, @walk))
}

pub fn walk_to(stop: Int) {
  if visit.is_on { return }
  take_step(reading => reading.walk_to(stop))
  sight.after_walk(passage_at(@walk.position, @walk))
}

pub fn face(matter: Matter) {
  take_step(reading => reading.face(matter))
  sight.after_walk(crossroads(matter, @walk))
}

// The passages shut on the page first, and any other step in that time calls the folding off.
pub action fold() {
  skip if running

  await sleep(900ms)
  _ = saving.change_walk(journal => journal.take_step(reading => reading.fold()))
  forget_changes()
  Window.focus("ending")
}

pub fn start_over() {
  fold.stop()
  _ = saving.change_walk(journal => journal.start_over())
  forget_changes()
  Window.focus("sheet")
}

// Another tab's step, or an evening, has taken the place of what was shown.
pub fn interrupt() {
  fold.stop()
  forget_changes()
}

fn forget_changes() {
  @news = :nothing
  @earlier = none
}

fn take_step(step: pure fn(edit Reading)) {
  fold.stop()
  before = copy @walk
  if not saving.change_walk(journal => journal.take_step(step)) { return forget_changes() }
  @news = what_changed(before, @walk)
  if @news != :nothing { @earlier = before }
}

fn what_changed(before: Walk, after: Walk) -> News {
  if after.bends.size > before.bends.size { return :hurried_past(after.bends[before.bends.size..]) }
  if after.decisions != before.decisions { :decided } else { :nothing }
}
