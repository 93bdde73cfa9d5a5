// The village's landmarks. They fill in as the reader lingers, and show what was decided.
import ../landmarks { Landmark }
import ../matters { Choice }
import ../outline { Topic }
import ../session
import ./buildings { Bus, Cottage, Mill, Shelter }
import ./figures { Dog, Finches, Heron, Neighbor, Scarecrow, Sheep, Tom }
import ./lane { Point }
import ./props { Arch, BeanPoles, Gate, Ladder, PearTree, Signal, Stile }
import ./stops { Stop }

pub fn did(choice: Choice) -> Bool { session.walk.decisions.get(choice.matter) == choice }

fn has_seen(topic: Topic) -> Bool { session.reading.seen.has(:topic(topic)) }

// The farthest is drawn first.
pub view Village(is_dog_following: Bool) {
  <HillFoot/>
  <Allotments/>
  <MillBridge is_dog_following={is_dog_following}/>
  <GreenGate/>
  <BusStop/>
  <LeavingBus/>
}

// Each landmark places its glow from the point where its main drawing stands, so they move
// together.
view VillageStop(landmark: Landmark, glow: Point, children: view()) {
  <Stop stop={landmark.stop()} name={landmark.title} at={glow}>children()</Stop>
}

view At(x: F64, y: F64, children: view(), size: F64 = 1.0, is_found: Bool = false) {
  <g class.found={is_found} transform={Point { x, y }.place(size: size)}>children()</g>
}

const shelter = Point { x: 76.0, y: 804.0 }

view BusStop() {
  <VillageStop landmark={:bus_stop} glow={shelter}>
    <At x={shelter.x} y={shelter.y}><Shelter has_nest={has_seen(:shelter)}/></At>
  </VillageStop>
}

view LeavingBus() {
  if has_seen(:bus) {
    <g class="leaving"><At x={330.0} y={838.0}><Bus/></At></g>
  }
}

const gate = Point { x: 474.0, y: 748.0 }

view GreenGate() {
  <VillageStop landmark={:gate} glow={gate.moved(4.0, -36.0)}>
    <At x={582.0} y={694.0}><Cottage is_lit={did(:ask)}/></At>
    <At x={506.0} y={716.0}><PearTree is_picked={did(:pick_pears)}/></At>
    if has_seen(:gate) {
      is_down = did(:pick_pears) or did(:ask)
      <At x={480.0} y={718.0} is_found={true}>
        <Ladder/>
        <g class="neighbor" class.down={is_down}><Neighbor/></g>
      </At>
    }
    <path
      class="line whitewash"
      d="M 494 734 L 700 726 M 506 742 v -18 M 522 741 v -18 M 538 741 v -18 M 554 740 v -18 M 570 739 v -18 M 586 739 v -18 M 602 738 v -18 M 618 737 v -18 M 634 737 v -18 M 650 736 v -18 M 666 736 v -18 M 682 735 v -18"
    />
    <At x={gate.x} y={gate.y}><Gate is_mended={did(:mend_gate)}/></At>
  </VillageStop>
}

const arch = Point { x: 248.0, y: 643.0 }

view MillBridge(is_dog_following: Bool) {
  <VillageStop landmark={:bridge} glow={arch.moved(-24.0, -7.0)}>
    if has_seen(:river) { <At x={344.0} y={598.0} is_found={true}><Heron/></At> }
    <path class="meadow" d="M -400 716 L 40 684 L 110 690 q 14 14 -10 20 Q 0 728 -400 716 Z"/>
    <At x={84.0} y={696.0}><Mill is_lit={did(:sit) or did(:give)}/></At>
    <At x={arch.x} y={arch.y}><Arch/></At>
    if has_seen(:dog) {
      <At x={72.0} y={698.0} size={0.8} is_found={true}><Tom/></At>
    }
    if did(:sit) or did(:give) {
      <g class="at-the-mill"><At x={46.0} y={702.0} is_found={true}><Dog/></At></g>
    } else if has_seen(:bridge) and not is_dog_following {
      <g class="on-the-bridge"><At x={218.0} y={626.0} is_found={true}><Dog/></At></g>
    }
  </VillageStop>
}

const plot = Point { x: 228.0, y: 528.0 }

view Allotments() {
  <VillageStop landmark={:allotments} glow={plot}>
    <path class="soil" d="M 168 498 H 330 L 318 524 L 136 548 Z"/>
    <path
      class="line cabbages"
      d="M 176 505 l -22 34 M 268 504 l -7 22 M 284 504 l -7 20 M 300 504 l -7 18 M 316 504 l -6 15"
    />
    <At x={plot.x} y={plot.y}>
      <BeanPoles is_tended={did(:sign)}/>
      if has_seen(:plot) and not did(:leave_wild) {
        <rect class="whitewash found" x="20" y="-26" width="11" height="8"/>
      }
      if did(:leave_wild) { <g transform="translate(0 -52)"><Finches/></g> }
    </At>
    if has_seen(:allotments) {
      <At x={182.0} y={536.0} is_found={true}><Scarecrow/></At>
    }
  </VillageStop>
}

const stile = Point { x: 384.0, y: 466.0 }

view HillFoot() {
  <VillageStop landmark={:stile} glow={stile}>
    <At x={stile.x} y={stile.y}>
      <Stile/>
      if not session.walk.decisions.has(:message) { <Signal/> }
    </At>
    if has_seen(:stile) { <At x={432.0} y={480.0} is_found={true}><Sheep/></At> }
  </VillageStop>
}
