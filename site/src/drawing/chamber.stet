// The inside of the mountain: the gas, the magma that it comes from, and the gauge.
import ../rules/mountain { Mountain }
import ../rules/units { ton }
import ./ink { Point, line_through, scatter }
import ./trestles { Flue }

const cavity = "M-85 500V690C-88 750-250 735-256 826C-260 900-150 930-26 932L-20 948H20L26 932"
  + "C150 930 260 900 256 826C250 735 88 750 85 690V500"

const gas_per_mote = 800

pub view Chamber(mountain: Mountain) {
  <defs><clipPath id="cavity"><path d={cavity}/></clipPath></defs>
  <g style.color="hsl({gas_hue(mountain)} 88% {gas_lightness(mountain)}%)">
    <path class="bold" d={cavity} fill="currentColor"/>
    for beam in mountain.engine.beams() { <Flue beam={beam}/> }
  </g>
  <g clip-path="url(#cavity)">
    <path class="motes" d={motes(mountain.gas.inside / gas_per_mote, mountain.ticks)}/>
    <path class="magma" d={magma(mountain.ticks, mountain.temper)}/>
    for i in 0..7 { <Bubble number={i} entered={mountain.gas.entered}/> }
  </g>
  <Gauge pressure={mountain.pressure()}/>
}

// The gas goes from straw to an angry red as its pressure rises.
fn gas_hue(mountain: Mountain) -> Int { (72 - mountain.pressure() / 1900).clamp(4, 50) }
fn gas_lightness(mountain: Mountain) -> Int { (100 - mountain.pressure() / 3400).clamp(52, 88) }

fn motes(count: Int, now: Int) -> Text {
  var path = ""
  for i in 0..count {
    angle = F64(i) * 2.4 + F64(now) * 0.004 * scatter(i)
    reach = scatter(i + 300).abs().sqrt()

    // Every third mote wanders up the throat, and the rest circle the chamber.
    (middle, across, down) = if i % 3 == 0 { (650.0, 76.0, 140.0) } else { (818.0, 235.0, 58.0) }
    mote = Point(angle.cos_full_range() * across, angle.sin_full_range() * down) * reach
    path.add("M{(mote + Point(0.0, middle)).svg()}h0")
  }

  path
}

fn magma(now: Int, temper: Int) -> Text {
  swell = 4.0 + F64(min(temper, 800)) / 60.0
  surface = List.filled_by(41, i => {
    wave = (F64(i) * 0.7).sin() * (F64(now) * 0.03 + F64(i) * 0.2).sin_full_range()
    Point(F64(i) * 13.0 - 260.0, 880.0 + swell * wave)
  })

  line_through(surface) + " V960 H-260 Z"
}

// The bubbles are driven by the gas that has entered, so they rise as fast as it comes.
view Bubble(number: Int, entered: Int) {
  live rise = F64((entered + number * 3000) % 21_000) / 21_000.0

  <circle
    class="bubble"
    cx={scatter(number + 41) * 130.0 * @rise}
    cy={945.0 - 66.0 * @rise}
    r={2.0 + 7.0 * @rise}
  />
}

view Gauge(pressure: Int) {
  live degrees = F64(min(pressure, 150 * ton)) / F64(ton) * 1.6 - 120.0

  <g transform="translate(-178 682)">
    <path class="brass" d="M40-5h53v10h-53z"/>
    <circle class="brass" r="50"/>
    <circle class="paper fine" r="43"/>
    for mark in 0..=10 {
      <path class="fine" d="M0-42v7" transform="rotate({mark * 24 - 120})"/>
    }
    <path class="needle" d="M0 6V-36" transform="rotate({@degrees.round_to(1)})"/>
    <circle class="iron" r="3"/>
    <text id="pressure" class="small" y="31">"{pressure / ton} tons"</text>
  </g>
}
