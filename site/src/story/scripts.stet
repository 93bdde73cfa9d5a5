// Finds the script for each passage.
import ../lines { Fact, Line, Script }
import ../matters { Matter }
import ../outline { Passage, Topic }
import ./allotments
import ./bridge
import ./bus_stop
import ./gate
import ./hill
import ./home
import ./stile
import ./village

// A script can't see the decisions. They only reach the page through the facts on its lines.
pub fn script(passage: Passage, bends: [Matter]) -> Script {
  claim may_tell_all(passage, result.summary)
    and may_tell_all(passage, result.details)
    and may_tell_all(passage, result.outcome)

  match passage {
    :topic(topic) => topic_script(topic, bends)
    :bend(number) => hill.bend(bends, number)
  }
}

fn topic_script(topic: Topic, bends: [Matter]) -> Script {
  match topic {
    :tale => if bends.is_empty() { home.tale } else { home.tale_with_bends }
    :bus => bus_stop.bus
    :driver => bus_stop.driver
    :shelter => bus_stop.shelter
    :nest => bus_stop.nest
    :bag => bus_stop.bag
    :lane => village.lane
    :gate => gate.gate
    :hinge => gate.hinge
    :neighbor => gate.neighbor
    :letter => gate.letter
    :bridge => bridge.bridge
    :river => bridge.river
    :heron => bridge.heron
    :dog => bridge.dog
    :vigil => bridge.vigil
    :allotments => allotments.allotments
    :scarecrow => allotments.scarecrow
    :plot => allotments.plot
    :card => allotments.card
    :stile => stile.stile
    :valley => stile.valley
    :quarrel => stile.quarrel
    :phone => stile.phone
    :hill => hill.hill(bends)
    :home => home.home
    :door => home.door
    :kitchen => home.kitchen
    :clock => home.clock
    :window => home.window
  }
}

// The facts that a passage's lines may rely on. Any other could be overtaken before the passage
// around it ends, as "I had no dog" would be at the gate, beneath a lane that ends with one.
pub spec fn may_tell(passage: Passage, fact: Fact) -> Bool {
  :topic(topic) = passage else return fact is :did(_) | :put_off(_)
  match topic.setting {
    :at(:gate) => is_about_nothing_beyond(fact, :neighbor)
    :at(:bridge) => is_about_nothing_beyond(fact, :dog)
    :hill => fact is :did(_)
    else => topic != :tale  // The tale's own words only join its phrases together.
  }
}

spec fn is_about_nothing_beyond(fact: Fact, last: Matter) -> Bool {
  match fact {
    :did(choice) | :did_not(choice) => choice.matter.place <= last.place
    :undecided(matter) | :untouched(matter) | :put_off(matter) => matter.place <= last.place
    :astray | :on_course => false
  }
}

spec fn may_tell_all(passage: Passage, lines: [Line]) -> Bool {
  every line in lines {
    every fact in line.facts { may_tell(passage, fact) }
  }
}
