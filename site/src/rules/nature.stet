// What a mountain is like before anyone interferes with it.
import ./programme { Spell }
import ./units { Count, ticks_per_second }

pub const waking_time: Int = 30 * ticks_per_second
const tide_period: Int = 24 * ticks_per_second

// A gallop is a burst of gas at the start of every stride.
const stride = 90
const hoofbeat = 20

// Every lid outweighs every counterweight, so that nothing but the cork can open one.
pub type LidTons = Int where 20 <= it <= 30
pub type Percent = Int where 0 <= it <= 100

pub data Vent { bore: Count, lid_tons: LidTons }

// `flow` is the gas that enters in an ordinary tick, and `tide` is how far that swings. `surge`
// and `lull` are the percentages of the usual gas that the Society lets in.
pub data Nature {
  flow: Count,
  tide: Percent = 0,
  surge: Count = 100,
  lull: Count = 100,
  vents: List<Vent>,
} where 1 <= vents.size <= 4

// The percentage of the usual gas that enters in a spell of an inspection, or outside one.
pub fn Nature.strength(self, spell: Spell?) -> Count {
  match spell {
    some(:surge) => @surge
    some(:lull) => @lull
    some(:notice | :interval) | none => 100
  }
}

pub fn is_hoofbeat(now: Count) -> Bool { now % stride < hoofbeat }

// The gas that enters at this tick.
pub fn Nature.inflow(self, now: Count, temper: Count, spell: Spell? = none) -> Count {
  awake_percent = min(100, 10 + 90 * now / waking_time)
  tide_percent = 100 + @tide * tide_level(now) / 100
  usual = @flow * awake_percent * tide_percent / 10_000
  steady = usual * @strength(spell) / 100
  if is_hoofbeat(now) { steady + steady * temper / 130 } else { steady }
}

// This climbs evenly from -100 to 100, and falls again.
fn tide_level(now: Count) -> Int { 100 - (now % tide_period * 400 / tide_period - 200).abs() }
