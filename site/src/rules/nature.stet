// What a mountain is like before anyone interferes with it.
import ./units { Count, ticks_per_second }

pub const waking_time: Int = 30 * ticks_per_second
const tide_period: Int = 24 * ticks_per_second

// A gallop is a burst of gas at the start of every stride.
const stride = 90
const hoofbeat = 20

// Every lid outweighs every counterweight, so that nothing but the cork can open one.
pub type LidTons = Int where 20 <= it <= 30
pub type Percent = Int where 0 <= it <= 100

pub data Vent { bore: Count, lid_tons: LidTons }

// `flow` is the gas that enters in an ordinary tick, and `tide` is how far that swings.
pub data Nature { flow: Count, tide: Percent = 0, vents: List<Vent> } where 1 <= vents.size <= 4

pub fn is_hoofbeat(now: Count) -> Bool { now % stride < hoofbeat }

// The gas that enters at this tick.
pub fn Nature.inflow(self, now: Count, temper: Count) -> Count {
  awake_percent = min(100, 10 + 90 * now / waking_time)
  tide_percent = 100 + @tide * tide_level(now) / 100
  usual = @flow * awake_percent * tide_percent / 10_000
  if is_hoofbeat(now) { usual + usual * temper / 130 } else { usual }
}

// This climbs evenly from -100 to 100, and falls again.
fn tide_level(now: Count) -> Int { 100 - (now % tide_period * 400 / tide_period - 200).abs() }
