// The signs that something is wrong.
import ../rules/mountain { Mountain }
import ../rules/nature { is_hoofbeat }
import ../rules/units { ton }
import ./ink { Point, scatter }

// How far the whole drawing is jolted, by a hoofbeat or by a jam that's about to give.
pub fn tremor(mountain: Mountain) -> Point {
  strength = if mountain.cork.seating == :jammed {
    3.0 * strain(mountain).powi(4)
  } else if is_hoofbeat(mountain.ticks) {
    F64(min(mountain.temper, 900)) / 150.0
  } else {
    0.0
  }

  Point(scatter(mountain.ticks / 3), scatter(mountain.ticks / 3 + 77)) * strength
}

// How near a jammed cork is to breaking free, from 0 to 1.
fn strain(mountain: Mountain) -> F64 {
  min(1.0, F64(mountain.pressure()) / F64(mountain.cork.breaking_pressure(mountain.ballast())))
}

pub view Omens(mountain: Mountain, flown: F64) {
  if mountain.cork.seating == :jammed {
    <g id="jam">
      <Gloom depth={strain(mountain).powi(2).round_to(2)}/>
      for side in [-1, 1] {
        <Cracks side={side} extent={strain(mountain).powi(3).round_to(2)}/>
      }
      <text class="alarm" y="802">"JAMMED"</text>
      <text class="red haloed" y="830">
        "gives at {mountain.cork.breaking_pressure(mountain.ballast()) / ton} tons"
      </text>
    </g>
  } else if mountain.cork.seating == :gone {
    <Pop flown={flown}/>
  } else if mountain.temper > 0 {
    <text class="alarm" y="830">
      if is_hoofbeat(mountain.ticks) { "KA-" } else { "KA-LUMPH!" }
    </text>
  }
}

// It fades as the view follows the cork, and has gone before the foot of the drawing would cut it.
view Pop(flown: F64) {
  live opacity = min(1.0, (120.0 - flown) / 50.0).round_to(2)

  if @opacity > 0.0 {
    <text class="alarm" opacity={@opacity} transform="translate(0 860) rotate(-6) scale(4)">
      "POP!"
    </text>
  }
}

view Gloom(depth: F64) {
  <radialGradient id="gloom">
    <stop offset="0.15" stop-color="#5a1020" stop-opacity="0.5"/>
    <stop offset="1" stop-color="#2b2433" stop-opacity="0"/>
  </radialGradient>
  <ellipse cy="620" rx="740" ry="440" fill="url(#gloom)" stroke="none" opacity={depth}/>
}

view Cracks(side: Int, extent: F64) {
  <g class="cracks" transform="scale({side} 1)" stroke-dasharray="{extent} 1">
    <path pathLength="1" d="M87 545l22-9l9 14l20-8l10 16l22-4"/>
    <path pathLength="1" d="M87 590l17 10l16-12l14 18l24-9l13 15l30-7"/>
    <path pathLength="1" d="M87 640l20-12l13 11l15-16l22 6"/>
  </g>
}
