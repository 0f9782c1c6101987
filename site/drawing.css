/* Everything is outlined in ink, and a class adds a wash of color. */
#drawing {
  overflow: visible;
  fill: none;
  stroke: var(--ink);
  stroke-width: 2.2;
  stroke-linecap: round;
  stroke-linejoin: round;
  touch-action: none;
  user-select: none;
  -webkit-user-select: none;
}

text { fill: var(--ink); stroke: none; font-size: 21px; font-style: italic; text-anchor: middle }
text.small { font-size: 17px }
text.tiny { font-size: 13px }
text.large { font-size: 36px }
text.huge { font-size: 68px }
text.pale { fill: var(--pale-ink) }
text.red { fill: var(--red-ink) }
text.heading { font-size: 26px; font-style: normal; font-variant: small-caps; letter-spacing: 0.08em }

.bold { stroke-width: 3.4 }
.fine { stroke-width: 1.5 }
.faint { stroke-width: 1.3; stroke-opacity: 0.55 }

.paper { fill: var(--clean-paper) }
.brass { fill: #dcb04e }
.iron { fill: #62636f }
.tile { fill: #c9694b }
.leaf { fill: var(--leaf) }

/* Each mountain's colors */
.volcano-0 { --rock: #d3e2a9; --stratum: #6b7a2c16; --crag: #b5c48c; --leaf: #6fa257; --magma: #ea7a2c }
.volcano-1 { --rock: #c6c8cc; --stratum: #2f354818; --crag: #a3a7b1; --leaf: #5d7a62; --magma: #bb3a26 }
.volcano-2 { --rock: #f2d3d6; --stratum: #a34f7014; --crag: #e3c5cf; --leaf: #a08bbd; --magma: #d9475c }
.volcano-3 { --rock: #bfdfdc; --stratum: #1f6a8016; --crag: #93bfc0; --leaf: #4f9488; --magma: #e0602f }
.volcano-4 { --rock: #d6c6e8; --stratum: #55308a16; --crag: #b7a2d2; --leaf: #527a55; --magma: #b8244a }
.volcano-5 { --rock: #efcb8c; --stratum: #9a40151a; --crag: #d9a869; --leaf: #8a8f45; --magma: #d4472a }

/* The landmarks */
.crag { fill: var(--crag) }
.masonry { fill: #efe4cc }
.crozier { stroke: #b98a1e; stroke-width: 5 }
.pearls { stroke: var(--clean-paper); stroke-width: 7; stroke-dasharray: 0 9 }

/* The mountain */
.rock { fill: var(--rock); stroke: none }
.stratum { fill: var(--stratum); stroke-width: 1.1; stroke-opacity: 0.45; stroke-dasharray: 90 7 30 5 4 6 }
.motes { stroke: #8a3a18; stroke-width: 4; stroke-opacity: 0.6 }
.magma { fill: var(--magma) }
.bubble { fill: #fbd87f; stroke-width: 1.2 }
.needle { stroke: var(--red-ink); stroke-width: 3 }
.frock-coat { fill: #3b3550 }

/* The cork */
.cork { fill: #e2b374 }
.cork-shade { fill: #9a5f2433; stroke: none }
.pores { stroke: #8b5a28; stroke-opacity: 0.45 }
.brand-mark { stroke: #5e3414; stroke-width: 2 }
text.branded { fill: #5e3414; font-style: normal; font-weight: bold; letter-spacing: 0.14em }

/* The parts */
.mahogany { fill: #864634 }
.hide { fill: #b3adb0 }
.blubber { fill: #7295b2 }
.glint { stroke: #fff9 }
.in-use { opacity: 0.25 }

.rope .edge { stroke-width: 8 }
.rope :is(.core, .twist) { stroke-width: 5 }
.rope .twist { stroke-linecap: butt }
.hawser .core { stroke: #d3b277 }
.hawser .twist { stroke: #6b4b22; stroke-dasharray: 1.5 5 }
.bell_rope .core { stroke: var(--clean-paper) }
.bell_rope .twist { stroke: #c33d2c; stroke-dasharray: 8 8 }
.rubber .core { stroke: #e08a86 }
.rubber .twist { stroke: #fff9; stroke-width: 1.2 }
.chain .edge { stroke-width: 10; stroke-dasharray: 5 12 }
.chain .core { stroke: var(--paper); stroke-dasharray: 5 12 }
.chain .twist { stroke-width: 3; stroke-dasharray: 12 5; stroke-dashoffset: 12 }

/* The apparatus */
.trestle { stroke: #85705c; stroke-width: 1.6 }
.timber { fill: #c48f58 }
.pale-timber { fill: #e3cda4 }
.painted { fill: var(--beam) }
.slot { stroke-width: 5 }
.flue-wall { stroke-width: 24; stroke-linecap: butt }
.flue { stroke: currentColor; stroke-width: 18; stroke-linecap: butt }
text.letter { fill: white; font-style: normal; font-weight: bold }

/* The smoke */
.smoke { fill: #ece6dc; stroke: #6d6470; stroke-width: 1.1; vector-effect: non-scaling-stroke }
.smoke.jet { fill: #fbeebc }
.smoke.ring { fill: white; fill-rule: evenodd; stroke: var(--ink); stroke-width: 1.6 }

/* The chart */
#trace { stroke: var(--blue-ink); stroke-width: 3 }
.nib { fill: var(--blue-ink); stroke: var(--blue-ink) }
.ruling { stroke: var(--bold-grid); stroke-width: 1.5 }
.danger-zone { fill: #d4472a22; stroke: none }
.jam-zone { fill: #2b243333; stroke: none }
.red-line { stroke: var(--red-ink) }
.tag-line { stroke: var(--beam); stroke-width: 1.5; stroke-dasharray: 2 8 }

/* The meter */
#meter { --tone: var(--ink) }
#meter.flow-above { --tone: var(--red-ink) }
#meter.flow-below { --tone: var(--blue-ink) }
#meter :is(path, .figure, .words) { fill: var(--tone); stroke: none }
#meter .figure { font-size: 37px; font-style: normal; font-weight: bold; font-variant-numeric: lining-nums tabular-nums; text-anchor: end }
#meter .unit { font-size: 19px; text-anchor: start }
#meter .words { font-size: 24px }

/* Handling */
.handle { cursor: grab }
.handle.carriage { cursor: ew-resize }
.handle.tag { cursor: ns-resize }
.handle:hover { filter: drop-shadow(0 0 5px #f0b429) }
.reach { fill: transparent; stroke: transparent; stroke-width: 34 }
.arrows { stroke: var(--beam); stroke-width: 3 }
.vacancy, #carried, #jam { pointer-events: none }
.vacancy circle { fill: #fdf9eccc; stroke: var(--pale-ink); stroke-width: 1.5; stroke-dasharray: 3 6 }
.target { fill: #f0b42922; stroke: var(--red-ink); stroke-dasharray: 8 8 }
.target.nearest { fill: #f0b42977; stroke-width: 4; stroke-dasharray: none }
#drawing:has(#carried) { cursor: grabbing }

/* Trouble */
.cracks { stroke: var(--red-ink); stroke-width: 4 }
text.alarm { fill: var(--red-ink); font-size: 38px; font-weight: bold; letter-spacing: 0.06em }
text:is(.alarm, .haloed) { stroke: var(--paper); stroke-width: 6; paint-order: stroke }

@media (prefers-reduced-motion: reduce) {
  .shaken { transform: none }
}

/* The flight */
.out-of-reach { pointer-events: none }
.sheet { fill: #efdfb4e6; stroke: #9c8558; stroke-width: 3 }
.rip { fill: #4a3a3c; stroke: var(--clean-paper); stroke-width: 7; stroke-linejoin: miter }
.tea-ring { stroke: #a9793630; stroke-width: 10; stroke-dasharray: 310 22 130 40 }
.seal { fill: var(--red-ink); stroke: var(--red-ink); stroke-width: 16; stroke-dasharray: 1 17 }
#altitude { animation: appear 0.8s }

@keyframes appear { from { opacity: 0 } }

/* Annotations */
.principle { stroke: var(--blue-ink) }
.principle text { fill: var(--blue-ink); font-size: 25px; text-anchor: start }
.ribbon { fill: var(--red-ink) }
.gold { fill: var(--gold) }
#medal text { font-size: 24px; letter-spacing: 0 }
#stamp { fill: #fdf9ec88; stroke: var(--green-ink); stroke-width: 6; animation: stamp 0.3s ease-in }
#stamp text { fill: var(--green-ink); font: bold 60px var(--font-heading); letter-spacing: 0.08em }

@keyframes stamp { from { opacity: 0; scale: 3 } }
