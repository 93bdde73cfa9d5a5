// Stops are numbered along the lane. The village has one at each of these landmarks, which never
// move. Each bend is one more stop after those, and home is always the last.
import ./outline { Topic }
import ./walk { Walk }

// A landmark's topic is the passage that introduces it.
pub table Landmark | preposition: Str | title: Str        | topic: Topic {
  bus_stop         | "at"             | "the bus stop"    | :bus
  gate             | "at"             | "the green gate"  | :gate
  bridge           | "on"             | "the mill bridge" | :bridge
  allotments       | "by"             | "the allotments"  | :allotments
  stile            | "at"             | "the stile"       | :stile
}

pub const village_stops: Int = Landmark.all.size

pub fn Landmark.stop(self) -> Int { Int(self) }

pub fn whereabouts(walk: Walk) -> Text {
  if walk.is_home() { return "home" }
  match Landmark.all.get(walk.position) {
    some(landmark) => "{landmark.preposition} {landmark.title}"
    none => "at bend {walk.position - village_stops + 1} of {walk.bends.size}"
  }
}
