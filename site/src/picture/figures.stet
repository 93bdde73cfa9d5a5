// The people and the animals. Each is drawn standing at the origin, facing right.

pub view Walker() {
  <ellipse class="shadow" cx="5" rx="14" ry="3"/>
  <path class="line trousers leg" d="M -2 -16 v 15 h 3"/>
  <path class="line trousers leg other" d="M 3 -16 v 15 h 3"/>
  <path class="coat" d="M -10 -13 L -7 -36 Q 0 -42 7 -36 L 10 -13 Z"/>
  <rect class="wood" x="-15" y="-23" width="12" height="10" rx="2"/>
  <circle class="skin" cx="1" cy="-46" r="6"/>
  <path class="dark" d="M -6 -43 Q -8 -54 2 -53 Q 8 -53 7 -48 Q 0 -50 -1 -43 Z"/>
  <path class="line scarf" d="M 5 -39 h -9 q -6 1 -10 6"/>
}
