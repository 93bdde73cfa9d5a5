// What stands at each stop on the hill, and the stops as things to click.
import ../landmarks { village_stops }
import ../matters { Matter }
import ../session
import ./figures { Dog }
import ./lane { Lane, Point }
import ./props { Arch, BeanPoles, Gate, PearTree, Signal, Stile }

// How far down the picture the landmark with the focus is, so that a phone can pan to it.
pub var focused_y = 0.0

// A stop is a shortcut to its passage, and glows while something is waiting there.
pub view Stop(stop: Int, name: Str, at: Point, children: view(), size: F64 = 1.0) {
  live is_enabled = session.is_walking
  live is_waiting = Matter.all.any(matter => {
    session.walk.is_avoiding(matter) and session.walk.stop_of(matter) == stop
  })

  <g
    class="stop"
    class.waiting={@is_waiting}
    role="button"
    tabindex={if @is_enabled { 0 } else { -1 }}
    aria-disabled={not @is_enabled}
    aria-label="Go to {name}"
    data-tip={if @is_enabled { "Go to {name}" }}
    on.focus={@focused_y = at.y}
    on.click={session.take_step(:walk_to(stop))}
    on.keydown.enter={session.take_step(:walk_to(stop))}
    on.keydown.space.prevent={session.take_step(:walk_to(stop))}
  >
    <g transform={at.place()}>
      <circle class="beacon" cy="-24" r="74" fill="url(#glow)"/>
      // This catches a near miss. It shrinks with the drawing, so as not to cover the next one.
      <circle cy={-20.0 * size} r={36.0 * size} fill="transparent"/>
    </g>
    children()
  </g>
}

// The farthest bend is drawn first. A bend that has only begun to grow has nothing on it yet.
pub view Bends(lane: Lane, grown: F64) {
  live size = max(0.4, 0.95 - grown * 0.03)

  for number, matter in reverse session.walk.bends key number {
    if F64(number) + 0.6 > grown { continue }
    stop = village_stops + number
    tip = lane.at(F64(stop))
    outward = if number % 2 == 0 { -56.0 } else { 56.0 }
    at = Point { x: tip.x + outward * tip.scale() * @size, y: tip.y + 6.0 }
    <Stop stop={stop} name="bend {number + 1}" at={at} size={@size}>
      <g class="found echo echo-{matter.name}" transform={at.place(size: @size)}>
        <Echo matter={matter} is_last={session.walk.stop_of(matter) == stop}/>
      </g>
    </Stop>
  }
}

// The landmark that a bend has brought round again.
view Echo(matter: Matter, is_last: Bool) {
  live choice = if is_last { session.walk.decisions.get(matter) } else { none }

  match matter {
    :neighbor => {
      <g transform="translate(0 -4) scale(0.7)"><PearTree is_picked={@choice == :pick_pears}/></g>
      <g transform="translate(0 6)"><Gate is_mended={@choice == :mend_gate}/></g>
    }
    :dog => {
      <g transform="translate(0 -14) scale(0.65)"><Arch/></g>
      if not session.walk.decisions.has(:dog) { <g transform="translate(0 -20)"><Dog/></g> }
    }
    :garden => <BeanPoles is_tended={@choice == :sign}/>
    :message => {
      <Stile/>
      if is_last and @choice is none { <Signal/> }
    }
  }
}
