// What has happened on the walk: what was noticed, what was decided, and how the lane has grown.
import json { Json }
import ./landmarks { village_stops }
import ./matters { Choice, Matter }

// How a matter stood when the story had got as far as some stop.
pub type Standing = untouched | put_off | settled(Choice)

// All that a passage is allowed to know.
pub data Known { neighbor: Standing, dog: Standing, garden: Standing, message: Standing }

pub fn Known.about(self, matter: Matter) -> Standing {
  match matter {
    :neighbor => @neighbor
    :dog => @dog
    :garden => @garden
    :message => @message
  }
}

pub type Walk {
  pub readonly noticed: Set<Matter>,
  pub readonly decisions: Map<Matter, Choice>,
  // Each bend brings one matter round again.
  pub readonly bends: List<Matter>,
  pub readonly position: Int,
}
  claim 0 <= @position <= village_stops + @bends.size
  // Every walk has something to resolve, so none can end with the sentence that it began with.
  claim @noticed.has(:message)
  claim every matter in @bends { @noticed.has(matter) }
  claim every matter, choice in @decisions { choice.matter == matter and @noticed.has(matter) }
  // Whatever the walker is avoiding is never behind them, so nobody gets home with it unresolved.
  // allow(slow-guard): There are only four matters, so this is at most four passes over the bends.
  claim every matter in @noticed {
    @decisions.has(matter) or @position <= latest_stop(@bends, matter)
  }
  // This binds every method, including one that's added later.
  claim every method { may_follow(old self, self) }

pub Walk is Json

// The third rule: new bends are only for what was already noticed and unresolved, and is now behind
// the walker. Nor is any bend lost, or any matter forgotten or reopened.
pub spec fn may_follow(before: Walk, after: Walk) -> Bool {
  after.bends.size >= before.bends.size
    and after.bends[..before.bends.size] == before.bends
    and (every matter in after.bends[before.bends.size..] {
      before.noticed.has(matter)
        and not before.decisions.has(matter)
        and before.stop_of(matter) < after.position
    })
    and (every matter in before.noticed { after.noticed.has(matter) })
    and every matter, _ in before.decisions { after.decisions.has(matter) }
}

// Whether each matter that was being avoided short of this stop got one bend, and no other got any.
pub spec fn bent_on_the_way(stop: Int, before: Walk, after: Walk) -> Bool {
  every matter: Matter {
    after.bends.count(other => other == matter) - before.bends.count(other => other == matter)
      == (if before.is_avoiding(matter) and before.stop_of(matter) < stop { 1 } else { 0 })
  }
}

fn latest_stop(bends: [Matter], matter: Matter) -> Int {
  claim if bends.has(matter) {
    village_stops <= result < village_stops + bends.size and bends[result - village_stops] == matter
  } else {
    result == matter.place
  }

  claim every number, other in bends { other != matter or village_stops + number <= result }

  bend = bends.find_last_where(other => other == matter) else return matter.place
  village_stops + bend
}

// The walker gets off the bus already avoiding one thing, which the opening sentence admits.
pub fn Walk.new() -> Walk {
  Walk { noticed: Set.of([Matter.message]), decisions: Map(), bends: [], position: 0 }
}

// The walk that got home with these decisions and bends, unless they break its rules.
pub fn Walk.at_home(decisions: Map<Matter, Choice>, bends: [Matter]) -> Walk? {
  claim if result is some(walk) { identical(walk.decisions, decisions) and walk.bends == bends }

  is_whole = decisions.has(:message) and bends.all(matter => decisions.has(matter))
  if not is_whole or decisions.any((matter, choice) => choice.matter != matter) { return none }
  Walk { noticed: Set.of(decisions.keys()), decisions, bends, position: village_stops + bends.size }
}

pub fn Walk.home(self) -> Int { village_stops + @bends.size }

pub fn Walk.is_home(self) -> Bool {
  claim if result {
    every matter in @noticed { @decisions.has(matter) }
  }

  @position == @home()
}

// Where a matter is waiting, or where it was settled: at its last bend, or else at its own place.
pub fn Walk.stop_of(self, matter: Matter) -> Int { latest_stop(@bends, matter) }

pub fn Walk.is_avoiding(self, matter: Matter) -> Bool {
  @noticed.has(matter) and not @decisions.has(matter)
}

// The matters that the walker would hurry past on the way to this stop.
pub fn Walk.in_the_way(self, stop: Int) -> List<Matter> {
  Matter.all.filter(matter => @is_avoiding(matter) and @stop_of(matter) < stop)
}

// Nothing that happens further along the lane shows here, and nor does merely noticing something.
pub fn Walk.standing(self, matter: Matter, stop: Int) -> Standing {
  if @decisions.get(matter) is some(choice) and @stop_of(matter) <= stop { return :settled(choice) }
  if @bends.has(matter) and matter.place <= stop { :put_off } else { :untouched }
}

pub fn Walk.known_at(self, stop: Int) -> Known {
  claim every matter: Matter { result.about(matter) == @standing(matter, stop) }

  Known {
    neighbor: @standing(:neighbor, stop),
    dog: @standing(:dog, stop),
    garden: @standing(:garden, stop),
    message: @standing(:message, stop),
  }
}

// New bends go just before home. So a walker who makes for home and hurries past something ends up
// at the first new bend, where home used to be.
pub fn Walk.go(edit self, stop: Int) {
  require 0 <= stop <= @home()
  spec before = old self
  claim @position == stop
  claim identical(@noticed, old @noticed) and identical(@decisions, old @decisions)
  claim bent_on_the_way(stop, before, self)

  // Hurrying past a matter changes nothing that's told before the place where it was waiting.
  claim every matter: Matter {
    every earlier in 0..before.stop_of(matter) {
      @standing(matter, earlier) == before.standing(matter, earlier)
    }
  }

  passed = @in_the_way(stop)
  @bends.extend(passed)
  @position = stop
}

// The walker has to be at a matter's stop, or short of it, to notice it.
pub fn Walk.notice(edit self, matter: Matter) {
  proved require @position <= @stop_of(matter)
  claim every other: Matter {
    @noticed.has(other) == (other == matter or (old @noticed).has(other))
  }

  claim identical(self, Walk { ..old self, noticed: @noticed })

  @noticed.add(matter)
}

// A second decision about a matter takes the place of the first.
pub fn Walk.decide(edit self, choice: Choice) {
  require @noticed.has(choice.matter)
  claim @decisions.get(choice.matter) == choice
  claim every other: Matter {
    other == choice.matter or @decisions.get(other) == (old @decisions).get(other)
  }

  claim identical(self, Walk { ..old self, decisions: @decisions })

  @decisions[choice.matter] = choice
}
