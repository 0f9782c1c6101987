// The simulation counts in whole numbers, so that no gas is lost to rounding and the same engine
// behaves in the same way on every machine.

pub const ticks_per_second = 100

// Lengths are in ten-thousandths of a foot, and forces in thousandths of a ton.
pub const foot = 10_000
pub const ton = 1000

// A number of ticks, of cubic feet of gas, or of anything else that can't be negative.
pub type Count = Int where it >= 0

// How far the cork has risen from its seat. At a hundred feet it's out.
pub const throat_length: Int = 100 * foot
pub type Height = Int where 0 <= it <= throat_length
