/* The picture's colors. A class names a paint, and every paint darkens as --dusk goes to 100. */
@property --dusk {
  syntax: "<number>";
  inherits: true;
  initial-value: 0;
}

.scene {
  --late: calc(var(--dusk) * 1%);
  --shade: #101b52 calc(var(--dusk) * (var(--dusk) + 25) * 0.0047%);
  transition: --dusk 2.5s;
}

.scene :where(path, rect, circle, ellipse):where([class]:not([fill])) {
  fill: color-mix(in oklab, var(--paint), var(--shade));
}

.scene .line {
  fill: none;
  stroke: color-mix(in oklab, var(--paint), var(--shade));
  stroke-width: var(--width, 3);
  stroke-linecap: round;
  stroke-linejoin: round;
}

.zenith { stop-color: color-mix(in oklch, #5f8fb0, #0d1233 var(--late)) }
.midsky { stop-color: color-mix(in oklch, #f5d5a0, #272c5a var(--late)) }
.horizon { stop-color: color-mix(in oklch, #f7a668, #66506e var(--late)) }
.stars { fill: #fff6dc; opacity: calc((var(--dusk) - 40) / 60) }
.sun { translate: 0 calc(var(--dusk) * 1.9px); opacity: calc((110 - var(--dusk)) / 50) }

.clouds {
  stroke: #fff1dc;
  stroke-width: 9;
  stroke-linecap: round;
  opacity: calc(0.42 - var(--dusk) * 0.0036);
  animation: drift 50s ease-in-out infinite alternate;
}

.far { --paint: #cf9a86 }
.nearer { --paint: #a8917c }
.hill { --paint: #9aa05c }
.hill-shade { --paint: #889357 }
.stubble { --paint: #d9b566 }
.furrow { --paint: #c59f55; --width: 2 }
.pasture { --paint: #a3ab5b }
.meadow { --paint: #879a52 }
.verge { --paint: #6c8649 }
.grass { --paint: #55713f; --width: 1.5 }
.hedge { --paint: #5f7346; --width: 9 }
.river { --paint: #8fbcc0 }
.ripple { --paint: #e6f1e4; --width: 1.5 }
.road { --paint: #6d6660 }
.road-marks { --paint: #d9cfb8; --width: 2; stroke-dasharray: 22 26 }
.lane { --paint: #fbe9bf; --shade: #59629e calc(var(--dusk) * 0.45%) }
.lane-edge { --paint: #b99b63 }
.shadow { --paint: #23301e; opacity: 0.2 }
.leaves-0 { --paint: #c8672f }
.leaves-1 { --paint: #dd9a38 }
.leaves-2 { --paint: #4f6f47 }
.timber, .wood { --paint: #5c4130 }
.thin { --width: 1.8 }
.whitewash { --paint: #fbf0da }
.slate { --paint: #55566a }
.brick { --paint: #a8533a }
.blue { --paint: #3569a0 }
.dark, .trousers { --paint: #2c2730 }
.skin { --paint: #e3b08a }
.coat { --paint: #c93f2b }
.scarf { --paint: #f6cf5c; --width: 3.5 }
.stone { --paint: #bdb5a6 }
.coping { --paint: #8e8779; --width: 4 }
.pink { --paint: #f3cdb6 }
.green { --paint: #1f7a5a }
.plum { --paint: #8a3f78 }
.brown-skin { --paint: #7a4a30 }
.straw { --paint: #ecd08a }
.tweed { --paint: #a37b48 }
.pear, .finch { --paint: #f7d445; --width: 2.5; --shade: #151c42 calc(var(--dusk) * 0.25%) }
.soil { --paint: #80603f }
.cabbages { --paint: #9cc07a; --width: 6; stroke-dasharray: 0 8 }
.vine { --paint: #5fb04e; --width: 4.5 }
.dry-vine { --paint: #b5502a }
.post, .roof { --width: 5.5 }
.lamp { --paint: #ffe08a; --shade: #151c42 0% }
.smoke { --paint: #fff; --width: 6; opacity: 0.45; animation: arrive 3s }
.glass { --paint: #4a5568; transition: fill 1s 1s }
.bars { --paint: #fbf0da; --width: 1.5 }
.halo { opacity: 0; transition: opacity 1s 1s; pointer-events: none }
.lit .halo { opacity: 0.55 }
.lit .glass { fill: #ffd56b }

.found { animation: arrive 1.2s }
.gate { transform-origin: -14px -6px; rotate: 17deg; transition: rotate 1s }
.gate.mended { rotate: 0deg }
.neighbor { translate: 3px -28px; transition: translate 1.5s }
.neighbor.down { translate: -12px 2px }
.wheel { animation: turn 16s linear infinite }
.finches { animation: flutter 1.4s ease-in-out infinite alternate }
.signal { animation: arrive 1.4s ease-in-out infinite alternate }
.leaving { translate: 900px -12px; animation: leave 9s ease-in; pointer-events: none }

.stop { cursor: pointer; outline: none }
.beacon { opacity: 0; transition: opacity 0.5s; pointer-events: none }
.waiting .beacon { opacity: 0.75; animation: beckon 2s ease-in-out infinite alternate }
.stop:hover .beacon, .stop:focus-visible .beacon { opacity: 1; animation: none }
.stop:focus-visible .beacon { stroke: #fff; stroke-width: 4 }
.stop[aria-disabled="true"] { cursor: default; opacity: 1 }
.stop[aria-disabled="true"] .beacon { opacity: 0 }
.echo, .house { --shade: #101b52 calc(var(--dusk) * 0.3%) }

/* The walker stays bright enough to find in the dark. */
.walker { --shade: #151c42 calc(var(--dusk) * 0.2%); pointer-events: none }
.leg { transform-origin: 0 -16px }
.walking .leg { animation: stride 0.22s ease-in-out infinite alternate }
.walking .leg.other { animation-direction: alternate-reverse }

@keyframes stride {
  from { rotate: -24deg }
  to { rotate: 24deg }
}

@keyframes arrive {
  from { opacity: 0 }
}

@keyframes beckon {
  to { opacity: 0.35 }
}

@keyframes turn {
  to { rotate: 1turn }
}

@keyframes flutter {
  to { translate: 5px -7px }
}

@keyframes leave {
  0% { opacity: 0; translate: 0 0 }
  8%, 20% { opacity: 1; translate: 0 0 }
}

@keyframes drift {
  from { translate: -30px }
  to { translate: 50px }
}
