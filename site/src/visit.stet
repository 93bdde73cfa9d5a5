// The evening that's being read, which the page's address holds, and all that can be done with it.
import router
import ./evening { Evening }
import ./link { Source }
import ./outline { Passage }
import ./reading { Reading }
import ./saving { Listing }
import ./session { Step }
import ./sight
import ./walking

pub type Remark = kept | unsaved

// What the heading, the buttons and the bar show for each kind of evening.
pub table Kind     | heading: Str             | can_keep: Bool | can_forget: Bool | remark: Remark? {
  kept             | "An evening you kept"    | false          | true             | :kept
  unsaved          | "An unsaved evening"     | true           | true             | :unsaved
  sent             | "An evening sent to you" | true           | false            | none
  sent_and_kept    | "An evening sent to you" | true           | true             | none
  sent_and_unsaved | "An evening sent to you" | true           | true             | :unsaved
}

table kind_of(source: Source, listing: Listing) -> Kind {
  :list | :kept     => :kept
  :list | :unsaved  => :unsaved
  :link | :kept     => :sent_and_kept
  :link | :unsaved  => :sent_and_unsaved
  _     | :unlisted => :sent
}

live address = link.parse(router.fragment())

// This is true even if the link holds no evening.
pub live is_on = @address is not none

pub live kind: Kind = match @address {
  some(address) if address.evening is some(evening) =>
    kind_of(address.source, saving.listing_of(evening))
  else => :sent
}

// An evening that's opened from the list isn't sent anywhere, so it can be of any length.
pub live evening: Evening? = match @address?.evening {
  some(evening) if @kind is :kept | :unsaved or link.can_send(evening) => evening
  else => none
}

var unfolded = Set<Passage>()

pub live reading = @evening?.reading.with_open(@unfolded) else Reading()

task begin {
  run while @is_on
  restart on @evening

  fold()
  walking.interrupt()
  Window.focus("sheet")
  sight.after_visit_begins()
}

// One evening takes another's place in the history, so that Back always leads to the walk.
pub fn open(evening: Evening) {
  fold()
  to = address_from_list(evening)
  if @is_on { router.replace(to) } else { router.push(to) }
}

fn address_from_list(evening: Evening) -> Href { "#{Source.list.word}={link.encode(evening)}" }

// Going back restores the reader's place, but after a link it could lead to another link.
pub fn leave() {
  if router.arrival == :pushed { router.return_to("/") } else { router.replace("/") }
}

// An evening only unfolds and folds.
pub fn take_step(step: Step) {
  match step {
    :open(passage) => @unfolded.add(passage)
    :close(passage) => @unfolded.swap_remove(passage)
    :fold => fold()
    :choose(_) | :walk_to(_) | :face(_) | :start_over => {}
  }
}

pub fn unfold_all() { @unfolded = @reading.seen }

fn fold() { @unfolded = Set() }

// Reading saves nothing. Only these last three do.

pub fn keep(evening: Evening) {
  saving.keep(evening)
  router.replace(address_from_list(evening))
  sight.after_bar_grows()  // It does if it has to say that the evening isn't saved.
}

pub fn forget(evening: Evening) {
  saving.forget(evening)
  leave()
}

pub fn walk_on_from(evening: Evening) {
  if saving.change_walk(journal => journal.walk_on_from(evening)) { leave() }
}
