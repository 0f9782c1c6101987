// The timetable of the Society's inspection.
import ./units { ticks_per_second }

// Each spell ends this many seconds after the invitation. The player is shown these names.
pub table Spell | ends: Int {
  notice        | 10
  surge         | 60
  interval      | 70
  lull          | 120
}

pub const programme_length: Int = 120 * ticks_per_second

// How many ticks of the programme have been run.
pub type Elapsed = Int where 0 <= it < programme_length

pub fn Spell.next(self) -> Spell? { Spell.all.get(Int(self) + 1) }

// What's left of the present spell, rounded up so that it never reads as nought.
pub fn seconds_left(elapsed: Elapsed) -> Int { spell_at(elapsed).ends - elapsed / ticks_per_second }

pub fn spell_at(elapsed: Elapsed) -> Spell {
  // That's ten seconds of notice, a surge of fifty, ten of ordinary gas and a lull of fifty.
  claim (result == :surge) == (10 * ticks_per_second <= elapsed < 60 * ticks_per_second)
  claim (result == :lull) == (70 * ticks_per_second <= elapsed)

  Spell.all.first_where(spell => elapsed < spell.ends * ticks_per_second)
    else panic("the spells fill the programme")
}
