// Which passage lies inside which, and where on the lane each one happens.
import ./landmarks { Landmark, village_stops }
import ./matters { Matter }
import ./walk { Walk }

// The hill is all of the bends together.
pub type Setting = at(Landmark) | village | hill | home

pub table Topic | parent: Topic? | setting: Setting {
  tale          | none           | :home

  bus           | :tale          | :at(:bus_stop)
  driver        | :bus           | :at(:bus_stop)
  shelter       | :bus           | :at(:bus_stop)
  nest          | :shelter       | :at(:bus_stop)
  bag           | :bus           | :at(:bus_stop)

  lane          | :tale          | :village
  gate          | :lane          | :at(:gate)
  hinge         | :gate          | :at(:gate)
  neighbor      | :gate          | :at(:gate)
  letter        | :neighbor      | :at(:gate)
  bridge        | :lane          | :at(:bridge)
  river         | :bridge        | :at(:bridge)
  heron         | :river         | :at(:bridge)
  dog           | :bridge        | :at(:bridge)
  vigil         | :dog           | :at(:bridge)
  allotments    | :lane          | :at(:allotments)
  scarecrow     | :allotments    | :at(:allotments)
  plot          | :allotments    | :at(:allotments)
  card          | :plot          | :at(:allotments)

  stile         | :tale          | :at(:stile)
  valley        | :stile         | :at(:stile)
  quarrel       | :stile         | :at(:stile)
  phone         | :stile         | :at(:stile)

  hill          | :tale          | :hill

  home          | :tale          | :home
  door          | :home          | :home
  kitchen       | :home          | :home
  clock         | :kitchen       | :home
  window        | :home          | :home
}

// Bends are counted from zero, in the order that they appeared.
pub type Passage = topic(Topic) | bend(Size)

pub fn Passage.parent(self) -> Passage? {
  match self {
    :topic(topic) => :topic(try topic.parent)
    :bend(_) => :topic(:hill)
  }
}

// The passage and those that it lies inside, outermost first, leaving out the whole tale.
pub fn Passage.path(self) -> List<Passage> {
  claim every outer: Passage { result.has(outer) == @is_reached_by(outer) }

  parent = @parent() else return []
  parent.path() + [self]
}

// Whether `outer` has to be open for this passage to show. None lies more than four deep.
pub spec fn Passage.is_reached_by(self, outer: Passage) -> Bool {
  outer != :topic(:tale)
    and (outer == self
      or outer == @parent()
      or outer == @parent()?.parent()
      or outer == @parent()?.parent()?.parent())
}

// The hill and its bends aren't in the story until the lane has grown them.
pub fn Passage.exists(self, walk: Walk) -> Bool {
  match self {
    :topic(:hill) => not walk.bends.is_empty()
    :topic(_) => true
    :bend(number) => number < walk.bends.size
  }
}

// A passage is told from what's known at its last stop.
pub fn Passage.last_stop(self, walk: Walk) -> Int {
  match self {
    :bend(number) => village_stops + number
    :topic(topic) => match topic.setting {
      :at(landmark) => landmark.stop()
      :village => Landmark.allotments.stop()
      :hill => walk.home() - 1
      :home => walk.home()
    }
  }
}

pub fn Passage.first_stop(self, walk: Walk) -> Int {
  match self {
    :topic(:tale) => 0
    :topic(:lane) => Landmark.gate.stop()
    :topic(:hill) => village_stops
    else => @last_stop(walk)
  }
}

pub proof fn a_passage_ends_within_its_parent(passage: Passage, parent: Passage, walk: Walk) {
  require passage.exists(walk) and passage.parent() == parent
  claim parent.exists(walk) and passage.last_stop(walk) <= parent.last_stop(walk)
}

// So opening a phrase never takes the walker to somewhere outside the passage that it's in.
pub proof fn a_passage_starts_within_its_parent(passage: Passage, parent: Passage, walk: Walk) {
  require passage.exists(walk) and passage.parent() == parent
  claim parent.first_stop(walk) <= passage.first_stop(walk) <= passage.last_stop(walk)
}

// The matter that the walker can no longer overlook once this passage has been read.
pub table notices(passage: Passage) -> Matter? {
  :topic(:neighbor) => :neighbor
  :topic(:dog)      => :dog
  :topic(:plot)     => :garden
  else              => none
}

// The passage in which a matter first comes to a decision.
pub table crux(matter: Matter) -> Topic {
  :neighbor => :letter
  :dog      => :vigil
  :garden   => :card
  :message  => :phone
}

// The one passage where a matter can be decided now, which moves on whenever it's hurried past.
pub fn crossroads(matter: Matter, walk: Walk) -> Passage {
  stop = walk.stop_of(matter)
  if stop < village_stops { :topic(crux(matter)) } else { :bend(stop - village_stops) }
}

// The passage that introduces a stop.
pub fn passage_at(stop: Int, walk: Walk) -> Passage {
  require 0 <= stop <= walk.home()
  claim result.exists(walk) and result.first_stop(walk) == stop

  if stop < village_stops { return :topic(Landmark.all[stop].topic) }
  if stop == walk.home() { :topic(:home) } else { :bend(stop - village_stops) }
}
