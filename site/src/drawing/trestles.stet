// The timber that holds the beams up, and the flues that lead to the vents.
import ../rules/parts { Beam }
import ./ink { Point, line_through, translate }
import ./layout { ground_at }
import ./linkage { frame_of, is_upper, rail_drop, side_of }

pub view Trestle(beam: Beam) {
  live rail = frame_of(beam).level + rail_drop
  live wheel = frame_of(beam).wheel()

  <g class="trestle" transform="scale({side_of(beam)} 1)">
    if is_upper(beam) {
      <path d={tower(338.0, @rail) + tower(522.0, @rail) + tower(704.0, @wheel.y)}/>
      <path d="M274 {@rail}l56 60M650 {@wheel.y}l46 56"/>
      <path class="pale-timber" d="M262 {@rail}H536v10H262zM{@wheel.svg()}m-8-5H720v10H610z"/>
    } else {
      <path d={tower(208.0, @rail) + tower(316.0, @rail)}/>
      <path class="pale-timber" d="M178 {@rail}H338v10H178zM{@wheel.svg()}m-5 6V360h10v52z"/>
    }
  </g>
}

// Two legs that spread toward the ground, with bracing between them.
fn tower(x: F64, top: F64) -> Text {
  height = ground_at(x) - top
  spread = 8.0 + height / 50.0
  bays = (height / 22.0).to_int_clamped(1, 40)
  bracing = List.filled_by(bays + 1, i => {
    down = F64(i) / F64(bays)
    reach = 8.0 + (spread - 8.0) * down
    Point(if (bays - i) % 2 == 0 { x + reach } else { x - reach }, top + height * down)
  })

  left = line_through([Point(x - 8.0, top), Point(x - spread, ground_at(x - spread))])
  right = line_through([Point(x + 8.0, top), Point(x + spread, ground_at(x + spread))])
  left + right + line_through(bracing)
}

// Its inner end reaches just inside the chamber, so that the two are seen to join.
pub view Flue(beam: Beam) {
  live mouth = frame_of(beam).mouth()
  live start = if is_upper(beam) { Point(253.0, 842.0) } else { Point(232.0, 781.0) }
  live bend = "C{@start.x + 120.0} {@start.y - 20.0} {@mouth.x} {@start.y + 70.0}"
    + " {@mouth.x} {@mouth.y + 20.0}"

  <g transform="scale({side_of(beam)} 1)">
    <path class="flue-wall" d="M{@start.svg()} {@bend}"/>
    <path class="flue" d="M{@start.x - 16.0} {@start.y + 2.5} L{@start.svg()} {@bend}"/>
    <path class="brass" transform={translate(@mouth)} d="M-17 7v14l34 13V7zM-23 0h46v7h-46z"/>
  </g>
}
