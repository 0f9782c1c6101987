// The flight of a cork that has been thrown.
import ./units { Count, ticks_per_second }

const feet_per_page = 15_000
const ticks_per_page = 320

// How many pages of earlier notes it goes through.
pub type Pages = Int where 3 <= it <= 6

pub data Ascent { altitude: Count, ticks: Count = 0 }

pub fn Ascent.new(pressure: Count, speed: Int) -> Ascent {
  Ascent { altitude: pressure / 8 + speed.abs() * 3 }
}

pub fn Ascent.pages(self) -> Pages { min(6, 3 + @altitude / feet_per_page) }

fn Ascent.duration(self) -> Int { (@pages() + 1) * ticks_per_page }

// The view follows the cork, and after this long the lowest vents slide out of it.
pub fn Ascent.has_left_mountain(self) -> Bool { @ticks >= 2 * ticks_per_second }

pub fn Ascent.is_over(self) -> Bool { @ticks >= @duration() }

// How much of the way it has come, from 0 to 1.
pub fn Ascent.progress(self) -> F64 {
  time = min(1.0, F64(@ticks) / F64(@duration()))
  time * time * (3.0 - 2.0 * time)
}

pub fn Ascent.feet_so_far(self) -> Int { (F64(@altitude) * @progress()).to_int_clamped() }
