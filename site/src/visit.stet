// The evening that's being read, which the page's address holds. Nothing here saves anything.
import router
import ./evening { Evening }
import ./link { Source }
import ./outline { Passage }
import ./reading { Reading }
import ./saving
import ./shelf { Entry }

live address = link.parse(router.fragment())

// This is true even if the link holds no evening.
pub live is_on = @address is not none

pub live is_listed = is_among(saving.listed)
pub live is_unsaved = is_among(saving.unsaved)

fn is_among(entries: [Entry]) -> Bool {
  @address?.evening is some(evening) and entries.any(entry => entry.holds(evening))
}

// An evening that's opened from the list isn't sent anywhere, so it can be of any length.
pub live is_from_list = @is_listed and @address?.source == :list
pub live is_called_kept = @is_from_list and not @is_unsaved

pub live evening: Evening? = match @address?.evening {
  some(evening) if @is_from_list or link.can_send(evening) => evening
  else => none
}

var unfolded = Set<Passage>()

pub live reading = @evening?.reading.with_open(@unfolded) else Reading()

task begin_folded {
  restart on @evening

  fold()
}

// One evening takes another's place in the history, so that Back always leads to the walk.
pub fn open(evening: Evening) {
  fold()
  if @is_on { router.replace(address_of(evening)) } else { router.push(address_of(evening)) }
}

pub fn mark_as_listed(evening: Evening) { router.replace(address_of(evening)) }

fn address_of(evening: Evening) -> Href { "#{Source.list.word}={link.encode(evening)}" }

// Going back restores the reader's place, but after a link it could lead to another link.
pub fn leave() {
  if router.arrival == :pushed { router.return_to("/") } else { router.replace("/") }
}

pub fn toggle(passage: Passage) {
  if not @unfolded.swap_remove(passage) { @unfolded.add(passage) }
}

pub fn unfold_all() { @unfolded = @reading.seen }

pub fn fold() { @unfolded = Set() }
