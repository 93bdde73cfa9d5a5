// The picture of the lane, which follows the walk a little way behind.
import ../landmarks { whereabouts }
import ../session
import ../story/hill { count_bends }
import ./buildings { House }
import ./figures { Dog, Walker }
import ./land { Fields, Hills, Road, Sky, Woods }
import ./lane { Lane, height, width }
import ./stops { Bends, Stop }
import ./village { Village, did }

var shown_position = F64(session.walk.position)
var shown_bends = F64(session.walk.bends.size)

live position = F64(session.walk.position)
live bends = F64(session.walk.bends.size)
live shown_lane = Lane(@shown_bends)
live walker = @shown_lane.at(@shown_position)
live is_dog_following = did(:whistle) and @shown_position >= F64(session.walk.stop_of(:dog))

// The evening wears on as the walker goes, but it's only night once they're home.
live dusk = if session.walk.is_home() { 100 } else { min(session.walk.position * 10, 85) }

task catch_up {
  run while @shown_position != @position or @shown_bends != @bends

  var last_frame = await Window.next_frame()
  loop {
    now = await Window.next_frame()
    is_calm = Window.matches_media("(prefers-reduced-motion: reduce)")
    seconds = if is_calm { 60.0 } else { (now - last_frame) / 1000.0 }
    last_frame = now
    @shown_position = approach(@shown_position, @position, seconds)
    @shown_bends = approach(@shown_bends, @bends, seconds * 0.7)
  }
}

// An evening has a lane of its own, so nobody walks from one to the other.
task change_lanes {
  restart on session.shown

  @shown_position = @position
  @shown_bends = @bends
}

// Moves faster the further there is to go, and never overshoots.
fn approach(from: F64, to: F64, seconds: F64) -> F64 {
  step = (0.45 + (to - from).abs()) * seconds
  to.clamp(from - step, from + step)
}

pub view Scene() {
  live description = "The lane, with {count_bends(session.walk.bends.size)} on the hill. "
    + "You are {whereabouts(session.walk)}."

  <svg
    class="scene"
    viewBox="0 0 {width} {height}"
    preserveAspectRatio="xMidYMax meet"
    role="group"
    aria-label={@description}
    style.--dusk={@dusk}
    style.--focus="{(@walker.y / height * 100.0).round()}%"
    style.--landmark="{(stops.focused_y / height * 100.0).round()}%"
  >
    <Sky/>
    <Hills house={@shown_lane.house()}/>
    <Fields/>
    <Woods/>
    <path class="lane-edge" d={@shown_lane.outline(25.0)}/>
    <path class="lane" d={@shown_lane.outline(20.0)}/>
    <Road/>
    <Landmarks/>
    <Party/>
  </svg>
}

view Landmarks() {
  live house = @shown_lane.house()

  <Stop stop={session.walk.home()} name="the house" at={@house}>
    <g class="house" transform={@house.place(size: 1.2)}>
      <House is_lit={session.walk.is_home()} has_guest={did(:call)}/>
    </g>
  </Stop>
  <Bends lane={@shown_lane} grown={@shown_bends}/>
  <Village is_dog_following={@is_dog_following}/>
}

view Party() {
  live is_going_back = @position < @shown_position
  live lane_runs_left = @shown_lane.at(@shown_position + 0.02).x < @walker.x

  <g
    class="walker"
    class.walking={@shown_position != @position}
    transform={@walker.place(size: 1.1)}
  >
    <g transform="scale({if @lane_runs_left != @is_going_back { -1 } else { 1 }} 1)">
      if @is_dog_following { <g transform="translate(-30 1) scale(0.9)"><Dog/></g> }
      <Walker/>
    </g>
  </g>
}
