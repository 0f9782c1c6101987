// The mountain in cross section, and those who live on it. Nothing here moves.
import ./ink { Point, scatter, translate, wobbly_line }
import ./layout { flank, ground_at }

const base = 948.0

fn outline() -> Text {
  right = flank + [Point(740.0, base)]
  wobbly_line(right + right.reversed().map(point => point.mirrored())) + "Z"
}

// The top of a layer left by an earlier eruption, closed off below the mountain.
fn stratum(depth: F64) -> Text {
  right = flank[2..].map(point => Point(point.x, point.y + depth * (1.0 - point.x / 1900.0)))
  left = right.reversed().map(point => point.mirrored())
  wobbly_line(left + [Point(0.0, 420.0 + depth)] + right, wobble: 3.0) + " V1400 H-740 Z"
}

// Short strokes that shade the rock just under its surface.
fn shading() -> Text {
  var path = ""
  for i in 0..164 {
    x = F64(i) * 9.0 - 734.0
    if x.abs() < 100.0 { continue }
    stroke = Point(-0.5 * x.sign(), 1.0) * (17.0 + 9.0 * scatter(i))
    path.add("M{Point(x, ground_at(x) + 3.0).svg()} l{stroke.svg()}")
  }

  path
}

pub view Rock() {
  <defs>
    <clipPath id="mountain"><path d={outline()}/></clipPath>
    <pattern id="grit" width="97" height="71" patternUnits="userSpaceOnUse">
      <path class="faint" d="M9 12h5M52 8l3 2M78 30h1M30 38l4-1M62 55h6M14 60h1M88 62l2-3M43 22h1"/>
    </pattern>
  </defs>
  <path class="rock" d={outline()}/>
  <g clip-path="url(#mountain)">
    for layer in 1..=6 { <path class="stratum" d={stratum(F64(layer) * 47.0)}/> }
  </g>
  <path class="bold" fill="url(#grit)" d={outline()}/>
  <path class="faint" d={shading()}/>
  <Fossils/>
  for i, x in [-592.0, -562.0, 560.0, 590.0] key i { <Cottage x={x}/> }
  for i, x in [-724.0, -680.0, -290.0, -268.0, 372.0, 394.0, 498.0, 726.0] key i {
    <Pine x={x}/>
  }
}

view Fossils() {
  <g class="faint">
    <path d="M-420 922a3 3 0 1 1 5 2a7 7 0 1 1-1-13a12 12 0 1 1-15 17l6-4"/>
    <path d="M372 924h44l9-7v14l-9-7M372 924l9-8v16zM388 916v16M396 917v14M404 919v10"/>
  </g>
}

view Cottage(x: F64) {
  <g class="fine" transform={translate(Point(x, ground_at(x)))}>
    <path class="paper" d="M-9 3v-15h18v15zM-2 3v-8h4v8"/>
    <path class="tile" d="M-12-12l12-10l12 10z"/>
  </g>
}

view Pine(x: F64) {
  <path
    class="fine leaf"
    transform={translate(Point(x, ground_at(x)))}
    d="M0 1v-6h-8l5-9h-3l6-13l6 13h-3l5 9h-8"
  />
}
