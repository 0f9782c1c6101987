import ../rules/engine { farthest_pivot, nearest_pivot, trip_step }
import ../rules/parts { Place }
import ../rules/trials {
  bound_to_launch, old_unfaithful, rigged, run_for, run_to, soon_to_gallop, soon_to_jam, time_when,
}
import ../rules/units { ticks_per_second }
import ../rules/volcanoes { volcanoes }

import random

fn says_it_will_keep(attempt: Attempt) -> Bool { advice(attempt).contains("It will keep") }

// What a player would see go wrong first, by sitting and watching for five minutes.
fn first_trouble(take attempt: Attempt) -> Str? {
  for _ in 0..300 * ticks_per_second {
    attempt.tick()
    match attempt.mood() {
      :jammed => return "jam"
      :galloping => return "gallop"
      :erupted => return "launch"
      else => {}
    }
  }

  none
}

// It stays near the Professor's answer, since most other engines never complete a run.
fn meddle(edit attempt: Attempt, edit rng: random.Rng) {
  beams = attempt.mountain.engine.beams()
  for beam in beams {
    rigging = copy attempt.volcano.answer[Int(beam)]
    pivot = (rigging.pivot + rng.below(11) - 7).clamp(nearest_pivot, farthest_pivot)
    attempt.apply(:slide(beam, pivot))
    attempt.apply(:move(rigging.weight, [Place.outer_end(beam), :cork_top, :stores][rng.below(3)]))
  }
}

test "whatever the player does, a taming or a promise is good for five minutes" (seed: u32) {
  set_time_limit(120s)
  var rng = random.new(seed)
  volcano = each(old_unfaithful, volcanoes[rng.below(volcanoes.size)])
  var attempt = rigged(volcano, volcano.answer_as_edits())
  for _ in 0..3 {
    meddle(edit attempt, edit rng)
    for _ in 0..rng.below(120 * ticks_per_second) {
      (was_tamed, had_promised) = (attempt.was_tamed, says_it_will_keep(attempt))
      attempt.tick()
      if attempt.was_tamed and not was_tamed { expect first_trouble(attempt) is none }
      if says_it_will_keep(attempt) and not had_promised { expect first_trouble(attempt) is none }
    }
  }
}

test "each counted breath of a complete run gets the verdict that waiting would give" (seed: u32) {
  set_time_limit(120s)
  var rng = random.new(seed)
  var attempt = rigged(old_unfaithful, old_unfaithful.answer_as_edits())
  var has_earned_taming = false
  for _ in 0..3 {
    meddle(edit attempt, edit rng)
    for _ in 0..rng.below(80 * ticks_per_second) {
      streak_before = attempt.breathing.streak
      attempt.tick()
      if attempt.breathing.streak > streak_before >= 3 {
        if first_trouble(attempt) is some(trouble) {
          expect advice(attempt).contains("won't keep: it will {trouble}.")
        } else {
          expect says_it_will_keep(attempt)
          has_earned_taming = true
        }
      }

      expect attempt.was_tamed == has_earned_taming
    }
  }
}

fn advice_at(seconds: Int, take attempt: Attempt) -> Text {
  run_to(edit attempt, seconds)
  advice(attempt)
}

test "a warning says what to try, and doesn't send a tag up to the red line" {
  expect advice_at(65, soon_to_jam()).contains("it will jam. Raise the tags a little")
  expect advice_at(68, bound_to_launch()).contains("it will jam. Slide a pivot a little away")
  expect advice_at(70, soon_to_gallop()).contains("it will gallop. Lower the tags")
}

// Looks at the margin once a minute, and does what it says about a wheeze.
fn heed_margin(edit attempt: Attempt) {
  engine = copy attempt.mountain.engine
  for _ in 0..4 {
    run_for(edit attempt, 60)
    _ = time_when(edit attempt, it => it.was_tamed or it.mood() is :wheezing | :erupted)
    if attempt.was_tamed or attempt.mood() != :wheezing { return }
    if advice(attempt).contains("Pause, lower the tags 15 ft, run 2 s, pause, and put them back.") {
      for beam in engine.beams() { attempt.apply(:cut(beam, engine.setting(beam).trip - 15)) }
      run_for(edit attempt, 2)
      for beam in engine.beams() { attempt.apply(:cut(beam, engine.setting(beam).trip)) }
    } else {
      expect advice(attempt).contains("Slide a pivot toward the cork")
      for beam in engine.beams() {
        pivot = attempt.mountain.engine.setting(beam).pivot
        attempt.apply(:slide(beam, max(nearest_pivot, pivot - 3)))
      }
    }
  }
}

test "someone who takes the Professor's answer while the Aunts wheeze is told how to start them" {
  aunts = volcanoes[2]
  var attempt = rigged(aunts, aunts.answer_as_edits() + [:slide(:a, 45), :slide(:b, 45)])
  run_to(edit attempt, 60)
  expect attempt.mood() == :wheezing
  for change in aunts.answer_as_edits() { attempt.apply(change) }
  heed_margin(edit attempt)
  expect attempt.was_tamed
}

test "the Professor and the margin tame any volcano, however late they're heeded" (seed: u32) {
  set_time_limit(120s)
  var rng = random.new(seed)
  volcano = volcanoes[rng.below(volcanoes.size)]
  var attempt = rigged(volcano, volcano.answer_as_edits())
  meddle(edit attempt, edit rng)
  (pivot, trip) = (farthest_pivot - rng.below(35), 70 - rng.below(5) * trip_step)
  for beam in attempt.mountain.engine.beams() {
    attempt.apply(:slide(beam, pivot))
    attempt.apply(:cut(beam, trip))
  }

  run_for(edit attempt, rng.below(60))
  seconds_an_edit = rng.below(3)
  for change in volcano.answer_as_edits() {
    if attempt.mood() == :erupted { attempt = attempt.recorked() }
    attempt.apply(change)
    run_for(edit attempt, seconds_an_edit)
  }

  heed_margin(edit attempt)

  // The answer may have come too late for this cork, but it does for the next.
  if attempt.mood() == :erupted {
    attempt = attempt.recorked()
    run_for(edit attempt, 75)
  }

  expect attempt.was_tamed
}
