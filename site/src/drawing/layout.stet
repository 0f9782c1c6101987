// Where things are in the drawing. The cork's axis is at x = 0, and y points down the page.
import ../rules/units { foot }
import ./ink { Point }

pub const page_width = 1500.0
pub const page_height = 1080.0

// The cork, the pen and the lids all move to this one scale.
pub const units_per_foot = 1.5

pub fn drawn(length: Int) -> F64 { F64(length) * units_per_foot / F64(foot) }

// The mountain's right flank, from the lip of the crater down.
pub const flank: List<Point> = [
  Point(86.0, 500.0), Point(128.0, 496.0), Point(160.0, 528.0), Point(215.0, 574.0),
  Point(335.0, 652.0), Point(456.0, 716.0), Point(525.0, 752.0), Point(646.0, 802.0),
  Point(740.0, 826.0),
]

pub fn ground_at(x: F64) -> F64 {
  for i in 1..flank.size {
    (above, below) = (flank[i - 1], flank[i])
    if x.abs() <= below.x {
      return above.y + (below.y - above.y) * (x.abs() - above.x) / (below.x - above.x)
    }
  }

  flank[flank.size - 1].y
}

pub const stores_top = 958.0

// Where a part hangs in the stores, which are in a row under the mountain.
pub fn peg(position: Int, count: Int) -> Point {
  Point((F64(position) - F64(count - 1) / 2.0) * 142.0, stores_top + 4.0)
}
