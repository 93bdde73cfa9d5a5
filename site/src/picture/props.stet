// The things by the lane that a bend can bring round again. Each stands at the origin.

pub view Gate(is_mended: Bool) {
  <path class="line timber post" d="M -18 0 v -28 M 18 0 v -28"/>
  <path
    class="line green gate"
    class.mended={is_mended}
    d="M -14 -22 h 28 M -14 -14 h 28 M -14 -6 h 28 L -14 -22 V -4 M 14 -24 V -4"
  />
}

const pears = [(-32, -62), (-20, -84), (-10, -58), (-4, -98), (8, -74), (20, -92), (32, -66)]

pub view PearTree(is_picked: Bool) {
  <ellipse class="shadow" cx="14" rx="40" ry="5"/>
  <path class="line timber post" d="M 0 0 v -50"/>
  <path
    class="leaves-2"
    d="M -32 -44 a 22 22 0 0 1 -6 -40 a 26 26 0 0 1 40 -24 a 24 24 0 0 1 36 26 a 21 21 0 0 1 -6 38 z"
  />
  for index, (x, y) in pears key index {
    if x > 10 or not is_picked {
      <path class="pear" d="M {x} {y} q 2 0 2.5 4 a 4.2 4.2 0 1 1 -5 0 q 0.5 -4 2.5 -4"/>
    }
  }
}

pub view Ladder() {
  <path
    class="line straw thin"
    d="M -8 0 L 4 -56 M 4 0 L 14 -56 M -6 -10 h 12 M -4 -20 h 12 M -1 -30 h 11 M 1 -40 h 10 M 3 -50 h 10"
  />
}

pub view Arch() {
  <path class="stone" d="M -54 20 V 2 Q 0 -20 54 8 V 26 H 24 a 24 25 0 0 0 -48 -4 Z"/>
  <path class="line coping" d="M -55 2 Q 0 -20 55 8"/>
}

pub view BeanPoles(is_tended: Bool) {
  for x in [-18, 0, 18] {
    <path class="line timber thin" d="M {x - 9} 0 l 12 -48 M {x + 9} 0 l -12 -48"/>
    <path
      class="line {if is_tended { "vine" } else { "dry-vine" }}"
      d="M {x - 6} -4 l 11 -7 l -9 -7 l 7 -7 l -5 -7 l 3 -6"
    />
  }
}

pub view Stile() {
  <path class="line timber post" d="M -12 0 v -36 M 12 0 v -36"/>
  <path class="line timber" d="M -12 -28 h 24 M -12 -17 h 24"/>
  <path class="line straw post" d="M -17 -8 h 26"/>
}

pub view Signal() {
  <path class="line lamp signal" d="M -6 -46 q 6 -6 12 0 M -12 -53 q 12 -12 24 0"/>
}
