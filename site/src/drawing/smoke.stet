// All the gas that has escaped and not yet thinned away.
import math { tau }
import ../rules/gas { crater }
import ../rules/mountain { Mountain }
import ../rules/plume { Plume, Puff, puff_lifetime }
import ./ink { Point, scatter, translate }
import ./linkage { frame_of, on_side }

const puff_outline = billows(1.0, 0.8, 8)
const ring_outline = billows(1.0, 0.42, 15) + billows(0.6, 0.15, 11, is_hole: true)

pub view Smoke(mountain: Mountain) {
  for beam in mountain.engine.beams() {
    mouth = on_side(beam, frame_of(beam).mouth())
    <g id="smoke-{beam.name}" transform={translate(mouth)}>
      <Column plume={mountain.gas.plumes[Int(beam)]} now={mountain.ticks}/>
    </g>
  }
  <g id="smoke-crater" transform="translate(0 500) scale(2.2)">
    <Column plume={mountain.gas.plumes[crater]} now={mountain.ticks}/>
  </g>
}

view Column(plume: Plume, now: Int) {
  for puff in plume.puffs key puff.born { <Cloud puff={puff} now={now}/> }
  if plume.jet > 0 {
    size = radius(plume.jet)
    <path
      class="smoke jet"
      d={puff_outline}
      transform="translate(0 -8) scale({size * 1.3} {size * 0.6})"
    />
  }
}

// A cloud's area goes with its gas, but even the least is large enough to see.
fn radius(gas: Int) -> F64 { (13.0 + F64(gas).sqrt() / 5.0).round_to(1) }

view Cloud(puff: Puff, now: Int) {
  live age = F64(now - puff.born) / F64(puff_lifetime)
  live eased = 1.0 - (1.0 - @age).powi(2)
  live opacity = (1.0 - @age.powi(if puff.is_ring { 6 } else { 2 })).round_to(2)

  if puff.is_ring {
    place = Point(10.0 * (@age * 7.0).sin(), -20.0 - 640.0 * @eased)
    tilt = (7.0 * (@age * 9.0 + scatter(puff.born) * 3.0).sin()).round_to(1)
    size = (radius(puff.gas) + 58.0 * @eased).round_to(1)
    <path
      class="smoke ring"
      d={ring_outline}
      opacity={@opacity}
      transform="{translate(place)} rotate({tilt}) scale({size})"
    />
  } else {
    place = Point(scatter(puff.born) * 55.0 * @eased, -10.0 - 260.0 * @eased)
    size = (radius(puff.gas) * (0.9 + 0.4 * @eased)).round_to(1)
    <path
      class="smoke"
      d={puff_outline}
      opacity={@opacity}
      transform="{translate(place)} scale({size})"
    />
  }
}

// An ellipse with a scalloped edge.
fn billows(across: F64, down: F64, count: Int, is_hole: Bool = false) -> Text {
  corners = List.filled_by(count + 1, i => {
    angle = (F64(i) + 0.25 * scatter(i % count)) * tau / F64(count)
    Point((angle.cos() * across).round_to(3), (angle.sin() * down).round_to(3))
  })

  var path = "M{corners[0].x} {corners[0].y}"
  for i in 1..=count {
    bulge = (corners[i].distance_to(corners[i - 1]) * (if is_hole { 1.2 } else { 0.6 })).round_to(3)
    path.add("A{bulge} {bulge} 0 0 1 {corners[i].x} {corners[i].y}")
  }

  path + "Z"
}
