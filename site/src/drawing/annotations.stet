// What's been written or stamped on the drawing.

// This fills the sky on the left, until a second beam is built there.
pub view Principle() {
  <g class="principle" transform="translate(-660 310) rotate(-2.5)">
    <text class="heading">"The principle"</text>
    <path class="fine" d="M0 9q90-4 184 0"/>
    <text y="48">"1. The gas lifts the cork."</text>
    <text y="84">"2. The cork hauls a rope, and tips the beam."</text>
    <text y="120">"3. The beam lifts a lid, and gas gets out."</text>
    <text y="156">"4. The cork sinks, and the lid drops shut."</text>
    <text y="192">"5. See 1."</text>
  </g>
}

// It's pinned to the mountain's breast, above the gauge.
pub view Medal(score: Int) {
  <g id="medal" transform="translate(-134 596)">
    <path class="ribbon fine" d="M-20-54h40v18L0-20L-20-36z"/>
    <path class="paper fine" d="M-6-54h12v29l-6 5l-6-5z"/>
    <circle class="gold" r="29"/>
    <circle class="fine" r="23" stroke-dasharray="1 4"/>
    <text class="branded" y="8">"{score}"</text>
  </g>
}

pub view Stamp() {
  <g transform="translate(0 806) rotate(-7)">
    <g id="stamp">
      <rect x="-152" y="-44" width="304" height="88" rx="10"/>
      <rect class="fine" x="-143" y="-35" width="286" height="70" rx="6"/>
      <text y="21">"TAMED"</text>
    </g>
  </g>
}
