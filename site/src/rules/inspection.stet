// What the Society counts, and what it makes of that.
import ./programme { Spell }
import ./units { Count }

// The counted breaths that have ended in the surge, and in the lull.
pub data Tallies { surge: Count = 0, lull: Count = 0 }

pub const wanted = Tallies { surge: 3, lull: 2 }

pub type Finding = jammed(Spell) | galloped(Spell) | passed | medal(score: Count)

pub fn Tallies.add_breath(edit self, spell: Spell) {
  if spell == :surge { @surge += 1 }
  if spell == :lull { @lull += 1 }
}

// The finding on a whole programme that had no jam or gallop.
pub fn Tallies.finding(self) -> Finding {
  if @surge >= wanted.surge and @lull >= wanted.lull { :medal(@surge + @lull) } else { :passed }
}
