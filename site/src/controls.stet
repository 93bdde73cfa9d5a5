// The bar beneath the story, which says where things stand and moves the walker on.
import browser
import icons { Icon }
import ./landmarks { whereabouts }
import ./link
import ./matters { Matter }
import ./session
import ./story/hill { count_bends }
import ./visit
import ./walking

var has_forced_colors = false

task watch_colors {
  query = window.match_media("(forced-colors: active)")
  @has_forced_colors = query.matches
  query.on_change(_ => @has_forced_colors = query.matches)
}

pub view Controls() {
  live avoided = Matter.all.filter(matter => walking.walk.is_avoiding(matter))
  live next_stop = walking.walk.position + 1

  <footer class="controls">
    <p role="status" class.bent={walking.news is :hurried_past(_)}>{status()}</p>
    <div class="bar">
      if not @avoided.is_empty() {
        <div class="avoided" role="group" aria-label="What you are avoiding">
          <span>"Avoiding"</span>
          for matter in @avoided {
            <button aria-label="Face {matter.title}" on.click={session.take_step(:face(matter))}>
              {matter.title}
            </button>
          }
        </div>
      }
      <div class="moves" tabindex="-1">
        if not walking.walk.is_home() {
          <button on.click={session.take_step(:walk_to(@next_stop))}>
            <Icon name={icons.footprints}/>
            if walking.walk.in_the_way(@next_stop).is_empty() { "Walk on" } else { "Hurry past" }
          </button>
          <button on.click={session.take_step(:walk_to(walking.walk.home()))}>
            <Icon name={icons.house}/>
            if @avoided.is_empty() { "Go home" } else { "Hurry home" }
          </button>
        } else if not walking.is_ended {
          <button class="fold-up" on.click={session.take_step(:fold)}>
            <Icon name={icons.fold_vertical}/>
            "Fold the story"
          </button>
        }
      </div>
    </div>
  </footer>
}

// The way back is kept clear of where "Hurry home" will be, or a double click would bend the lane.
pub view VisitControls() {
  <footer class="controls">
    <div class="moves way-back">
      <p role="status">
        if visit.kind.remark == :kept { "This one is kept. " }
        if visit.kind.remark == :unsaved and visit.evening is some(evening) {
          <span class="unsaved">
            "This one isn’t saved on this device. "
            if link.can_send(evening) { "Copy a link to keep it. " }
          </span>
        }
        if walking.has_begun { "Your walk is as you left it." }
      </p>
      <button on.click={visit.leave()}>
        <Icon name={icons.footprints}/>
        if walking.has_begun { "Back to my walk" } else { "Start a walk" }
      </button>
    </div>
    if visit.evening is not none {
      <div class="moves">
        <button on.click={visit.unfold_all()}>
          <Icon name={icons.unfold_vertical}/>"Unfold it all"
        </button>
        <button on.click={session.take_step(:fold)}>
          <Icon name={icons.fold_vertical}/>"Fold the story"
        </button>
      </div>
    }
  </footer>
}

fn status() -> Text {
  match walking.news {
    :hurried_past(matters) =>
      "You hurried past {listed(matters)}, and the lane grew {count_bends(matters.size)}."
    :decided if @has_forced_colors => "That rewrote the story. What changed is marked."
    :decided => "That rewrote the story. What changed is marked in gold."
    :nothing if not walking.has_begun => "Choose any underlined words to linger on."
    :nothing if walking.is_ended => "It is all still in there. Open any phrase to see."
    :nothing => "You are {whereabouts(walking.walk)}."
  }
}

fn listed(matters: [Matter]) -> Text {
  titles = matters.map(matter => matter.title)
  last = titles.size - 1
  if last == 0 { titles[0] } else { "{titles[..last].join(", ")} and {titles[last]}" }
}
