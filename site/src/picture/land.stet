// The sky and the ground. They reach well past the picture's edges, to fill a frame of any shape.
import ./lane { Point }

pub view Sky() {
  <defs>
    <linearGradient id="sky" gradientUnits="userSpaceOnUse" x1="0" y1="0" x2="0" y2="440">
      <stop class="zenith" offset="0"/>
      <stop class="midsky" offset="0.6"/>
      <stop class="horizon" offset="1"/>
    </linearGradient>
    <radialGradient id="glow">
      <stop offset="0" stop-color="#ffe7a3" stop-opacity="0.85"/>
      <stop offset="1" stop-color="#ffd27a" stop-opacity="0"/>
    </radialGradient>
  </defs>

  // A tall window shows far more sky than the picture's own height.
  <rect x="-700" y="-9000" width="2040" height="9500" fill="url(#sky)"/>
  <g class="stars">
    for star in 0..90 {
      <circle
        cx={star * star * 37 % 900 - 130}
        cy={star * star * star % 353 - 20}
        r={if star % 5 == 0 { 1.4 } else { 0.8 }}
      />
    }
    <path d="M 540 196 a 21 21 0 1 0 22 31 a 18 18 0 0 1 -22 -31"/>
  </g>
  <g class="sun">
    <circle cx="128" cy="318" r="150" fill="url(#glow)"/>
    <circle cx="128" cy="318" r="36" fill="#fff3cf"/>
  </g>
  <g class="clouds">
    <path d="M 20 246 h 150 m -104 13 h 170 M 420 286 h 160 m -96 13 h 190 M 400 178 h 110 m -70 12 h 120"/>
  </g>
}

pub view Hills(house: Point) {
  <path
    class="far"
    d="M -700 380 Q -300 320 -60 384 Q 40 352 150 388 T 400 376 Q 540 330 680 372 T 1340 350 V 600 H -700"
  />
  <path
    class="nearer"
    d="M -700 420 Q -200 380 20 404 T 300 430 Q 520 380 700 408 T 1340 400 V 600 H -700"
  />
  <path
    class="hill"
    d="M -160 500 C 80 450 130 {house.y - 9.0} 336 {house.y - 9.0} S 600 450 820 500 V 600 H -160"
  />
  <path
    class="hill-shade"
    d="M 336 {house.y - 9.0} C 542 {house.y - 9.0} 600 450 820 500 H 520 C 560 440 480 {house.y + 6.0} 336 {house.y - 9.0}"
  />
  <Tree at={Point { x: house.x - 62.0 * house.scale() - 12.0, y: house.y - 2.0 }} shade={1}/>
  <Poplar at={Point { x: house.x + 62.0 * house.scale() + 10.0, y: house.y - 2.0 }}/>
}

pub view Fields() {
  <path class="stubble" d="M -700 450 Q -100 440 130 466 T 480 458 T 1340 450 V 900 H -700"/>
  <path
    class="line hedge"
    d="M -700 450 Q -100 440 130 466 Q 220 474 300 464 M 384 456 Q 440 454 480 458 T 1340 450"
  />
  <path
    class="line furrow"
    d="M 470 474 q 120 4 300 -4 M 478 488 q 120 6 300 -2 M 484 503 q 120 8 300 0 M 470 519 q 130 10 320 2"
  />
  <path class="pasture" d="M -700 540 Q -100 500 100 540 T 460 546 T 1340 520 V 900 H -700"/>
  <path class="meadow" d="M -700 660 Q -100 600 180 650 T 700 630 T 1340 640 V 900 H -700"/>
  <path
    class="river"
    d="M 1340 550 C 700 540 560 590 420 584 S 236 590 230 630 S 150 684 -700 740 V 790 C 120 742 268 700 272 640 C 274 606 340 602 420 600 S 700 556 1340 564"
  />
  <path
    class="line ripple"
    d="M 380 592 h 26 m 50 0 h 18 M 214 678 h 20 M 130 708 h 30 m -90 14 h 26 m -70 4 h 18"
  />
  <path class="verge" d="M -700 790 Q 0 750 260 778 T 1340 750 V 900 H -700"/>
}

pub view Road() {
  <path class="road" d="M -700 800 Q 320 816 1340 792 V 828 Q 320 856 -700 836"/>
  <path class="line road-marks" d="M -700 818 Q 320 836 1340 810"/>
}

const trees = [
  (38.0, 470.0), (76.0, 474.0), (590.0, 462.0), (-40.0, 560.0), (44.0, 556.0), (604.0, 552.0),
  (672.0, 548.0), (12.0, 640.0), (700.0, 730.0), (-60.0, 780.0),
]

const poplars = [(108.0, 474.0), (520.0, 556.0), (540.0, 560.0), (560.0, 556.0), (76.0, 572.0)]

pub view Woods() {
  for tuft in 0..26 {
    spot = Point { x: F64(tuft * tuft * 53 % 760 - 60), y: F64(742 + tuft * 29 % 56) }
    <path class="line grass" transform={spot.place()} d="M 0 0 l -4 -7 M 1 0 v -9 M 2 0 l 5 -6"/>
  }
  for index, (x, y) in poplars key index { <Poplar at={Point { x, y }}/> }
  for index, (x, y) in trees key index { <Tree at={Point { x, y }} shade={index % 3}/> }
}

view Tree(at: Point, shade: Int) {
  <g transform={at.place()}>
    <ellipse class="shadow" cx="14" rx="32" ry="5"/>
    <path
      class="leaves-{shade}"
      d="M -24 -22 a 17 17 0 0 1 -4 -30 a 20 20 0 0 1 30 -22 a 18 18 0 0 1 25 21 a 17 17 0 0 1 -5 31 z"
    />
    <path class="line timber" d="M 0 0 v -44 m 0 16 l -11 -12 m 11 6 l 10 -12"/>
  </g>
}

view Poplar(at: Point) {
  <g transform={at.place()}>
    <path class="leaves-2" d="M 0 -8 C -20 -14 -12 -70 0 -92 C 12 -70 20 -14 0 -8"/>
    <path class="line timber thin" d="M 0 0 v -48"/>
  </g>
}
