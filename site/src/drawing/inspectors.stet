// Three Fellows of the Society. They stand on the right flank, under the lower beam's rail.
import ./ink { Point, translate }
import ./layout { ground_at }

pub view Inspectors() {
  <g id="inspectors" class="fine">
    <Fellow x={236.0}>
      <path class="brass" d="M-4-41l-20-9l-2 6l21 6z"/>
      <path class="bold" d="M-3-30l-10-11"/>
    </Fellow>
    <Fellow x={268.0}>
      <path class="paper" d="M-17-33l13 2l-2 16l-13-2z"/>
      <path class="faint" d="M-14-28l7 1M-15-23l7 1"/>
    </Fellow>
    <Fellow x={298.0}>
      <path class="bold" d="M-3-29l-10-3"/>
      <circle class="gold" cx="-14" cy="-26" r="4.5"/>
    </Fellow>
  </g>
}

// The children are what he's holding.
view Fellow(x: F64, children: view()) {
  <g transform={translate(Point(x, ground_at(x)))}>
    <path class="bold" d="M-3-13V-2h-4M4-13V2h-4"/>
    <path class="frock-coat" d="M-6-35h12l5 26l-9-5H-9z"/>
    <path class="paper" d="M-4-35h6l-4 11z"/>
    <circle class="paper" cy="-40" r="6"/>
    <path class="frock-coat" d="M-10-45h20h-4l1-14H-7l1 14z"/>
    children()
  </g>
}
