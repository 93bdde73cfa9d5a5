// The buildings. Each is drawn with the middle of its doorstep at the origin.

pub view House(is_lit: Bool, has_guest: Bool) {
  if is_lit {
    <path class="line smoke" d="M 28 -110 q -9 -10 2 -18 t 6 -20"/>
  }
  <rect class="brick" x="22" y="-104" width="12" height="28"/>
  <rect class="whitewash" x="-46" y="-66" width="92" height="66"/>
  <path class="slate" d="M -54 -63 L -36 -94 H 36 L 54 -63 Z"/>
  <path class="blue" d="M -9 0 v -24 a 9 9 0 0 1 18 0 v 24"/>
  <Pane x={-28} y={-21} is_lit={is_lit}/>
  <Pane x={28} y={-21} is_lit={is_lit}/>
  <Pane x={-28} y={-48} is_lit={is_lit}/>
  <Pane x={28} y={-48} is_lit={is_lit and has_guest}/>
}

pub view Shelter(has_nest: Bool) {
  <ellipse class="shadow" cx="10" rx="46" ry="4"/>
  <rect class="wood" x="-34" y="-52" width="68" height="52"/>
  <rect class="dark" x="-28" y="-46" width="56" height="46" opacity="0.5"/>
  <path class="brick" d="M -42 -49 L -32 -68 H 32 L 42 -49 Z"/>
  <path class="line tweed" d="M -22 -14 h 44 M -18 -14 v 13 M 18 -14 v 13"/>
  <rect class="straw" x="-20" y="-39" width="12" height="16"/>
  <path class="line slate thin" d="M 50 0 v -60"/>
  <circle class="whitewash" cx="50" cy="-64" r="8"/>
  <path class="line coat" d="M 43 -64 h 14"/>
  if has_nest { <path class="straw found" d="M 10 -45 a 7 7 0 0 0 14 0 z"/> }
}

pub view Bus() {
  <rect class="whitewash" x="-68" y="-56" width="136" height="46" rx="10"/>
  <path class="green" d="M -68 -29 H 68 V -12 q 0 5 -5 5 H -63 q -5 0 -5 -5 Z"/>
  for seat in 0..5 {
    <rect class="lamp" x={seat * 25 - 60} y="-49" width="20" height="15" rx="3"/>
  }
  <circle class="dark" cx="51" cy="-40" r="4.5"/>
  <circle class="dark" cx="-40" cy="-7" r="9"/>
  <circle class="dark" cx="40" cy="-7" r="9"/>
}

pub view Cottage(is_lit: Bool) {
  <rect class="brick" x="18" y="-84" width="11" height="24"/>
  <rect class="pink" x="-42" y="-42" width="84" height="42"/>
  <path class="tweed" d="M -50 -36 Q -46 -72 -28 -74 H 28 Q 46 -72 50 -36 Q 0 -43 -50 -36"/>
  <rect class="green" x="-8" y="-28" width="16" height="28" rx="2"/>
  <Pane x={-25} y={-20} is_lit={is_lit}/>
  <Pane x={25} y={-20} is_lit={is_lit}/>
}

pub view Mill(is_lit: Bool) {
  <path class="stone" d="M -36 0 V -62 L 0 -90 L 36 -62 V 0 Z"/>
  <path class="line slate roof" d="M -41 -59 L 0 -92 L 41 -59"/>
  <rect class="wood" x="-24" y="-32" width="20" height="32"/>
  <Pane x={0} y={-56} is_lit={is_lit}/>
  <g transform="translate(42 -10)">
    <g class="wheel">
      <circle class="line timber" r="22"/>
      <path class="line timber" d="M -27 0 H 27 M 0 -27 V 27 M -19 -19 L 19 19 M -19 19 L 19 -19"/>
    </g>
  </g>
}

view Pane(x: Int, y: Int, is_lit: Bool) {
  <g class="pane" class.lit={is_lit} transform="translate({x} {y})">
    <circle class="halo" r="34" fill="url(#glow)"/>
    <rect class="glass" x="-8" y="-8" width="16" height="16"/>
    <path class="line bars" d="M 0 -8 v 16 M -8 0 h 16"/>
  </g>
}
