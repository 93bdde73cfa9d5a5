// What the page shows: the walk in progress, or else a visit to the evening in its address. The
// story and the picture draw either one from here, and every step goes to the one that's shown.
import ./evening { Evening }
import ./matters { Choice, Matter }
import ./outline { Passage }
import ./sight
import ./visit
import ./walking

pub type Shown = walk | evening(Evening) | refused_link

pub live shown: Shown = match visit.evening {
  some(evening) => :evening(evening)
  none => if visit.is_on { :refused_link } else { :walk }
}

pub live is_walking = @shown is :walk
pub live reading = if @is_walking { walking.reading } else { visit.reading }
pub live walk = @reading.walk

pub type Step =
  | open(Passage)
  | close(Passage)
  | choose(Choice)
  | walk_to(stop: Int)
  | face(Matter)
  | fold
  | start_over

pub fn take_step(step: Step) {
  if @is_walking { walking.take_step(step) } else { visit.take_step(step) }
}

pub fn toggle(passage: Passage) {
  was_open = @reading.opened.has(passage)
  take_step(if was_open { :close(passage) } else { :open(passage) })
  sight.after_toggle(passage, has_opened: not was_open)
}

pub type Offer = plain_words | unread | already_read

// In an evening, only what was opened on that walk unfolds, and all of it is offered afresh.
pub fn offer(passage: Passage) -> Offer {
  match (@is_walking, @reading.seen.has(passage)) {
    (true, true) => :already_read
    (false, false) => :plain_words
    else => :unread
  }
}
