// The geometry of the apparatus. Every beam is worked out as if it stood on the right of the
// mountain, and those on the left are mirrored afterward.
import ../rules/mountain { Mountain }
import ../rules/parts { Beam }
import ./ink { Point }
import ./layout { drawn, ground_at }

pub const wheel_radius = 28.0
pub const rail_drop = 50.0

// These two are for a cork that's on its seat.
pub const yard_level = 232.0
pub const cork_top = 400.0

// `yard_x` is where the beam's rope leaves the yardarm.
pub data Frame { yard_x: F64, inner_x: F64, length: F64, level: F64 }

const upper = Frame { yard_x: 168.0, inner_x: 190.0, length: 400.0, level: 300.0 }
const lower = Frame { yard_x: 134.0, inner_x: 142.0, length: 258.0, level: 458.0 }

pub fn is_upper(beam: Beam) -> Bool { beam is :a | :b }

pub fn frame_of(beam: Beam) -> Frame {
  if is_upper(beam) { upper } else { lower }
}

pub fn side_of(beam: Beam) -> F64 {
  if beam is :a | :c { 1.0 } else { -1.0 }
}

pub fn on_side(beam: Beam, point: Point) -> Point { Point(point.x * side_of(beam), point.y) }

// The point that's this many hundredths of the way along the level beam.
pub fn Frame.along(self, hundredths: Int) -> Point {
  Point(@inner_x + @length * F64(hundredths) / 100.0, @level)
}

pub fn Frame.wheel(self) -> Point { @along(100) + Point(wheel_radius, -52.0) }

// The top of the vent's chimney, which is under the far side of the wheel.
pub fn Frame.mouth(self) -> Point {
  x = @wheel().x + wheel_radius
  Point(x, ground_at(x) - 26.0)
}

// Where a beam's moving parts are. `slack` is how much of its rope to the cork hangs loose.
pub data Pose {
  yard: Point,
  inner: Point,
  pivot: Point,
  outer: Point,
  lid: Point,
  degrees: F64,
  slack: F64,
}

pub fn pose_of(mountain: Mountain, beam: Beam) -> Pose {
  frame = frame_of(beam)
  pivot = frame.along(mountain.engine.setting(beam).pivot)
  inner_arm = pivot.x - frame.inner_x
  outer_arm = frame.length - inner_arm
  pull = drawn(mountain.lever(beam).pull(mountain.cork.height))
  lift = drawn(mountain.lift(beam))
  angle = (lift / outer_arm).asin()
  direction = Point(angle.cos(), angle.sin())
  Pose {
    yard: Point(frame.yard_x, yard_level - drawn(mountain.cork.height)),
    inner: pivot - direction * inner_arm,
    pivot,
    outer: pivot + direction * outer_arm,
    lid: frame.mouth() - Point(0.0, lift),
    degrees: angle.to_degrees(),
    slack: max(0.0, direction.y * inner_arm - pull),
  }
}

// The rope from the yardarm to the beam, which bellies out when it's slack.
pub fn Pose.rope_path(self) -> Text {
  belly = 7.5 * @slack.sqrt()
  third = (@inner - @yard) / 3.0
  first = @yard + third + Point(0.2, 0.3) * belly
  second = @inner - third + Point(1.5, -0.1) * belly
  "M{@yard.svg()} C{first.svg()} {second.svg()} {@inner.svg()}"
}
