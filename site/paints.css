/* The picture's colors. A class names a paint, and every paint darkens as --dusk goes to 100. */
@property --dusk {
  syntax: "<number>";
  inherits: true;
  initial-value: 0;
}

.scene {
  --late: calc(var(--dusk) * 1%);
  --shade: #151c42 calc(var(--dusk) * 0.66%);
  transition: --dusk 2.5s;
}

.scene :where(path, rect, circle, ellipse):where([class]:not([fill])) {
  fill: color-mix(in oklab, var(--paint), var(--shade));
}

.scene .line {
  fill: none;
  stroke: color-mix(in oklab, var(--paint), var(--shade));
  stroke-width: var(--width, 3);
  stroke-linecap: round;
  stroke-linejoin: round;
}

.zenith { stop-color: color-mix(in oklab, #7fa8b8, #0d1233 var(--late)) }
.midsky { stop-color: color-mix(in oklab, #f5d5a0, #2b2c62 var(--late)) }
.horizon { stop-color: color-mix(in oklab, #f7a668, #8a5276 var(--late)) }
.stars { fill: #fff6dc; opacity: calc((var(--dusk) - 40) / 60) }
.sun { translate: 0 calc(var(--dusk) * 1.9px); opacity: calc((110 - var(--dusk)) / 50) }

.clouds {
  stroke: #fff1dc;
  stroke-width: 9;
  stroke-linecap: round;
  opacity: calc(0.42 - var(--dusk) * 0.0036);
  animation: drift 50s ease-in-out infinite alternate;
}

.far { --paint: #cf9a86 }
.nearer { --paint: #a8917c }
.hill { --paint: #9aa05c }
.hill-shade { --paint: #889357 }
.stubble { --paint: #d9b566 }
.furrow { --paint: #c59f55; --width: 2 }
.pasture { --paint: #a3ab5b }
.meadow { --paint: #879a52 }
.verge { --paint: #6c8649 }
.grass { --paint: #55713f; --width: 1.5 }
.hedge { --paint: #5f7346; --width: 9 }
.river { --paint: #8fbcc0 }
.ripple { --paint: #e6f1e4; --width: 1.5 }
.road { --paint: #6d6660 }
.road-marks { --paint: #d9cfb8; --width: 2; stroke-dasharray: 22 26 }
.lane { --paint: #fbe9bf; --shade: #3c4478 calc(var(--dusk) * 0.5%) }
.lane-edge { --paint: #b99b63 }
.shadow { --paint: #23301e; opacity: 0.2 }
.leaves-0 { --paint: #c8672f }
.leaves-1 { --paint: #dd9a38 }
.leaves-2 { --paint: #4f6f47 }
.timber, .wood { --paint: #5c4130 }
.thin { --width: 1.8 }
.whitewash { --paint: #fbf0da }
.slate { --paint: #55566a }
.brick { --paint: #a8533a }
.blue { --paint: #3569a0 }
.dark, .trousers { --paint: #2c2730 }
.skin { --paint: #e3b08a }
.coat { --paint: #c93f2b }
.scarf { --paint: #f6cf5c; --width: 3.5 }
.glass { --paint: #4a5568; transition: fill 1s 1s }
.bars { --paint: #fbf0da; --width: 1.5 }
.halo { opacity: 0; transition: opacity 1s 1s; pointer-events: none }
.lit .halo { opacity: 0.8 }
.lit .glass { fill: #ffd56b }

/* The walker stays bright enough to find in the dark. */
.walker { --shade: #151c42 calc(var(--dusk) * 0.2%); pointer-events: none }
.leg { transform-origin: 0 -16px }
.walking .leg { animation: stride 0.22s ease-in-out infinite alternate }
.walking .leg.other { animation-direction: alternate-reverse }

@keyframes stride {
  from { rotate: -24deg }
  to { rotate: 24deg }
}

@keyframes drift {
  from { translate: -30px }
  to { translate: 50px }
}
