// Finds the script for each passage.
import ../lines { Script }
import ../matters { Matter }
import ../outline { Passage, Topic }
import ./allotments
import ./bridge
import ./bus_stop
import ./gate
import ./hill
import ./home
import ./stile
import ./village

// A script can't see the decisions. They only reach the page through the facts on its lines.
pub fn script(passage: Passage, bends: [Matter]) -> Script {
  match passage {
    :topic(topic) => topic_script(topic, bends)
    :bend(number) => hill.bend(bends, number)
  }
}

fn topic_script(topic: Topic, bends: [Matter]) -> Script {
  match topic {
    :tale => if bends.is_empty() { home.tale } else { home.tale_with_bends }
    :bus => bus_stop.bus
    :driver => bus_stop.driver
    :shelter => bus_stop.shelter
    :nest => bus_stop.nest
    :bag => bus_stop.bag
    :lane => village.lane
    :gate => gate.gate
    :hinge => gate.hinge
    :neighbor => gate.neighbor
    :letter => gate.letter
    :bridge => bridge.bridge
    :river => bridge.river
    :heron => bridge.heron
    :dog => bridge.dog
    :vigil => bridge.vigil
    :allotments => allotments.allotments
    :scarecrow => allotments.scarecrow
    :plot => allotments.plot
    :card => allotments.card
    :stile => stile.stile
    :valley => stile.valley
    :quarrel => stile.quarrel
    :phone => stile.phone
    :hill => hill.hill(bends)
    :home => home.home
    :door => home.door
    :kitchen => home.kitchen
    :clock => home.clock
    :window => home.window
  }
}
