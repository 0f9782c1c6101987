// Points, and the paths that a slightly unsteady hand draws through them.

pub data Point { x: F64 = 0.0, y: F64 = 0.0 }
pub Point is vector

pub fn Point.new(x: F64, y: F64) -> Point { Point { x, y } }

pub fn Point.distance_to(self, other: Point) -> F64 { (@x - other.x).hypot(@y - other.y) }

pub fn Point.mirrored(self) -> Point { Point(-@x, @y) }

pub fn Point.svg(self) -> Text { "{@x.round_to(1)} {@y.round_to(1)}" }

pub fn translate(point: Point) -> Text { "translate({point.svg()})" }

// A number from -1 to 1 that looks random, and is always the same for the same seed.
pub fn scatter(seed: Int) -> F64 {
  ((F64(seed % 10_007) * 12.9898).sin() * 43758.5453).floor_mod(2.0) - 1.0
}

pub fn line_through(points: [Point]) -> Text {
  if points.is_empty() { "" } else { "M" + points.map(point => point.svg()).join(" L") }
}

pub fn wobbly_line(corners: [Point], wobble: F64 = 2.5) -> Text {
  var points = corners[..1].map(corner => corner)
  for i in 1..corners.size {
    (from, to) = (corners[i - 1], corners[i])
    steps = (from.distance_to(to) / 16.0).to_int_clamped(1, 200)
    for step in 1..steps {
      slip = Point(scatter(points.size), scatter(points.size + 500)) * wobble
      points.push(from + (to - from) * (F64(step) / F64(steps)) + slip)
    }

    points.push(to)
  }

  line_through(points)
}
