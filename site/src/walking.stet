// The walk in progress, and the steps that the reader can take on it.
import ./matters { Matter }
import ./outline { crossroads, passage_at }
import ./reading { Reading }
import ./saved_journal
import ./saving
import ./session { Step }
import ./sight
import ./walk { Walk }

// What the reader's last step did to the story.
pub type News = nothing | hurried_past(List<Matter>) | decided

pub live reading = saved_journal.reading
pub live walk = @reading.walk
pub live has_begun = not @reading.seen.is_empty()
pub live is_ended = @walk.is_home() and @reading.is_folded()
pub var news = News.nothing

// The walk as it was before the story was last rewritten, by which the page marks what changed.
pub var earlier: Walk? = none

// Views go through session.take_step, which only comes here while the walk is shown.
pub fn take_step(step: Step) {
  match step {
    :open(passage) => change_reading(reading => reading.open(passage))
    :close(passage) => change_reading(reading => reading.close(passage))
    :choose(choice) => {
      change_reading(reading => reading.choose(choice))
      sight.after_choice(crossroads(choice.matter, @walk))
    }
    :walk_to(stop) => {
      change_reading(reading => reading.walk_to(stop))
      sight.after_walk(passage_at(@walk.position, @walk))
    }
    :face(matter) => {
      change_reading(reading => reading.face(matter))
      sight.after_walk(crossroads(matter, @walk))
    }
    :fold => fold()
    :start_over => start_over()
  }
}

fn change_reading(step: pure fn(edit Reading)) {
  fold.stop()
  before = copy @walk
  if not saving.change_walk(journal => journal.take_step(step)) { return forget_changes() }
  @news = what_changed(before, @walk)
  if @news != :nothing { @earlier = before }
}

fn what_changed(before: Walk, after: Walk) -> News {
  if after.bends.size > before.bends.size { return :hurried_past(after.bends[before.bends.size..]) }
  if after.decisions != before.decisions { :decided } else { :nothing }
}

// The passages shut on the page first, and any other step in that time calls the folding off.
action fold() {
  skip if running

  await sleep(900ms)
  _ = saving.change_walk(journal => journal.take_step(reading => reading.fold()))
  forget_changes()
  Window.focus("ending")
}

pub live is_folding = fold.running

fn start_over() {
  fold.stop()
  _ = saving.change_walk(journal => journal.start_over())
  forget_changes()
  Window.focus("sheet")
}

// Another tab's step, or an evening, has taken the place of what was shown.
pub fn interrupt() {
  fold.stop()
  forget_changes()
}

fn forget_changes() {
  @news = :nothing
  @earlier = none
}
