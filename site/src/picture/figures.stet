// The people and the animals. Each is drawn standing at the origin, facing right.

pub view Walker() {
  <ellipse class="shadow" cx="5" rx="14" ry="3"/>
  <path class="line trousers leg" d="M -2 -16 v 15 h 3"/>
  <path class="line trousers leg other" d="M 3 -16 v 15 h 3"/>
  <path class="coat" d="M -10 -13 L -7 -36 Q 0 -42 7 -36 L 10 -13 Z"/>
  <rect class="wood" x="-15" y="-23" width="12" height="10" rx="2"/>
  <circle class="skin" cx="1" cy="-46" r="6"/>
  <path class="dark" d="M -6 -43 Q -8 -54 2 -53 Q 8 -53 7 -48 Q 0 -50 -1 -43 Z"/>
  <path class="line scarf" d="M 5 -39 h -9 q -6 1 -10 6"/>
}

pub view Neighbor() {
  <path class="line trousers" d="M -2 -12 v 12 h 3 M 3 -12 v 12 h 3"/>
  <path class="plum" d="M -9 -9 L -6 -31 Q 0 -36 6 -31 L 9 -9 Z"/>
  <circle class="brown-skin" cy="-39" r="5.5"/>
  <path class="straw" d="M -11 -41 h 5 v -4 q 6 -5 12 0 v 4 h 5 v 2.5 h -22 z"/>
}

pub view Tom() {
  <path class="line trousers" d="M -3 -16 v 16 M 3 -16 v 16"/>
  <rect class="blue" x="-8" y="-38" width="16" height="25" rx="5"/>
  <circle class="skin" cy="-44" r="5.5"/>
  <path class="slate" d="M -6 -46 q 5 -8 11 -2 l 5 2 z"/>
  <path class="whitewash" d="M 6 -25 h 13 l -3 4 h -7 z"/>
}

pub view Dog() {
  <g class="dog">
    <path class="line dark tail" d="M -9 -3 q -8 0 -9 -8"/>
    <path
      class="dark"
      d="M -11 0 Q -12 -13 -1 -18 L 0 -28 l 4 3 q 5 0 7 4 l 5 2 q 0 4 -8 4 L 7 0 Z"
    />
    <path class="whitewash" d="M 8 -15 L 7 0 H 3 Q 0 -10 3 -17 Z M 10 -21 l 5 2 q 0 3 -6 3 z"/>
  </g>
}

pub view Heron() {
  <g class="heron">
    <path class="line dark thin" d="M 0 0 v -14"/>
    <path class="stone" d="M -11 -10 Q -6 -29 5 -27 Q 9 -14 -11 -10"/>
    <path class="line whitewash" d="M 4 -23 q 5 -4 0 -8 q -2 -4 4 -4"/>
    <path class="line straw thin" d="M 9 -35 l 8 2"/>
  </g>
}

pub view Sheep() {
  <path class="line dark thin" d="M -6 0 v -8 M 6 0 v -8"/>
  <rect class="whitewash" x="-13" y="-21" width="26" height="16" rx="8"/>
  <ellipse class="dark" cx="13" cy="-18" rx="4.5" ry="5.5"/>
}

pub view Scarecrow() {
  <g class="scarecrow">
    <path class="line timber" d="M 0 0 L 2 -44"/>
    <path class="tweed" d="M -19 -40 L 21 -37 v 7 H 10 L 9 -14 H -8 V -32 L -19 -33 Z"/>
    <circle class="straw" cx="4" cy="-45" r="6"/>
  </g>
}

pub view Finches() {
  <g class="finches">
    for bird in 0..9 {
      <path class="line finch" d="M {bird * 23 % 64 - 32} {-(bird * bird * 7 % 34)} l 4 4 l 4 -4"/>
    }
  </g>
}
