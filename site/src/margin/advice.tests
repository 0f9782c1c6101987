import ../rules/engine { farthest_pivot, nearest_pivot }
import ../rules/parts { Place }
import ../rules/trials { old_unfaithful, rigged }
import ../rules/units { ticks_per_second }
import ../rules/volcanoes { volcanoes }

import random

fn says_it_will_keep(attempt: Attempt) -> Bool { advice(attempt).contains("It will keep") }

// What a player would see go wrong first, by sitting and watching for five minutes.
fn first_trouble(take attempt: Attempt) -> Str? {
  for _ in 0..300 * ticks_per_second {
    attempt.tick()
    match attempt.mood() {
      :jammed => return "jam"
      :galloping => return "gallop"
      :erupted => return "launch"
      else => {}
    }
  }

  none
}

// It stays near the Professor's answer, since most other engines never complete a run.
fn meddle(edit attempt: Attempt, edit rng: random.Rng) {
  beams = attempt.mountain.engine.beams()
  for beam in beams {
    rigging = copy attempt.volcano.answer[Int(beam)]
    pivot = (rigging.pivot + rng.below(11) - 7).clamp(nearest_pivot, farthest_pivot)
    attempt.apply(:slide(beam, pivot))
    attempt.apply(:move(rigging.weight, [Place.outer_end(beam), :cork_top, :stores][rng.below(3)]))
  }
}

test "whatever the player does, a taming or a promise is good for five minutes" (seed: u32) {
  var rng = random.new(seed)
  volcano = each(old_unfaithful, volcanoes[rng.below(volcanoes.size)])
  var attempt = rigged(volcano, volcano.answer_as_edits())
  for _ in 0..3 {
    meddle(edit attempt, edit rng)
    for _ in 0..rng.below(120 * ticks_per_second) {
      (was_tamed, had_promised) = (attempt.was_tamed, says_it_will_keep(attempt))
      attempt.tick()
      if attempt.was_tamed and not was_tamed { expect first_trouble(attempt) is none }
      if says_it_will_keep(attempt) and not had_promised { expect first_trouble(attempt) is none }
    }
  }
}
