// The buildings. Each is drawn with the middle of its doorstep at the origin.

pub view House(is_lit: Bool) {
  <rect class="brick" x="22" y="-104" width="12" height="28"/>
  <rect class="whitewash" x="-46" y="-66" width="92" height="66"/>
  <path class="slate" d="M -54 -63 L -36 -94 H 36 L 54 -63 Z"/>
  <path class="blue" d="M -9 0 v -24 a 9 9 0 0 1 18 0 v 24"/>
  <Pane x={-28} y={-21} is_lit={is_lit}/>
  <Pane x={28} y={-21} is_lit={is_lit}/>
  <Pane x={-28} y={-48} is_lit={is_lit}/>
  <Pane x={28} y={-48} is_lit={false}/>
}

view Pane(x: Int, y: Int, is_lit: Bool) {
  <g class="pane" class.lit={is_lit} transform="translate({x} {y})">
    <circle class="halo" r="34" fill="url(#glow)"/>
    <rect class="glass" x="-8" y="-8" width="16" height="16"/>
    <path class="line bars" d="M 0 -8 v 16 M -8 0 h 16"/>
  </g>
}
