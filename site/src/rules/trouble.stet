// What can go wrong with a mountain, and what the rest of the game makes of it.
import ./inspection { Finding }
import ./mountain { Mountain }
import ./programme { Spell }

// How the mountain is doing, as the margin's headline has it.
pub type Mood = brooding | breathing | panting | wheezing | galloping | jammed | erupted

// What can spoil a breath. The player is shown these names.
pub type Setback = stalled | jammed | galloped

// What comes first if the engine is left alone: the end of the keeping time, or some trouble.
pub type Verdict = keeps | jams | gallops | wheezes

// A cork has to pass the red line on its way out, so a launch counts as a gallop.
//
// A stall is only the start of a wheeze. It's over as soon as the cork stirs, but the lids that it
// set sinking go on down, and the player sees a wheeze until they stop. So a sinking lid rules out
// "It will keep". It spoils no breath, since the stall has done that, and the next one may be
// sound. An engine that's to blame is also said to wheeze between its stalls, in `Attempt.mood`.
pub table Trouble | mood: Mood | setback: Setback? | verdict: Verdict {
  launch          | :erupted   | :galloped         | :gallops
  jam             | :jammed    | :jammed           | :jams
  gallop          | :galloping | :galloped         | :gallops
  stall           | :wheezing  | :stalled          | :wheezes
  sinking_lid     | :wheezing  | none              | :wheezes
}

// The worst trouble that the mountain is in just now.
pub fn trouble_in(mountain: Mountain) -> Trouble? {
  match mountain.cork.seating {
    :gone => :launch
    :jammed => :jam
    :free if mountain.temper > 0 => :gallop
    :free if mountain.is_stalled() => :stall
    :free if mountain.has_lid_sinking() => :sinking_lid
    :free => none
  }
}

// The finding on an inspection that meets this trouble in this spell. A wheeze doesn't fail one.
pub fn Trouble.failure(self, spell: Spell) -> Finding? {
  match self {
    :launch | :gallop => :galloped(spell)
    :jam => :jammed(spell)
    :stall | :sinking_lid => none
  }
}
