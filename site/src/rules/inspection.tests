import ./attempt { Attempt }
import ./engine { farthest_pivot, nearest_pivot }
import ./samples { answered, inspected, run_for, run_to, time_when, with_pivots_at }
import ./trouble { Mood }
import ./units { ticks_per_second }
import ./volcanoes { volcanoes }

import random

test "left alone, Little Hiccup passes with no medal, and has no verdict until it's over" {
  var attempt = inspected(volcanoes[0])
  expect attempt.verdict is none and attempt.was_tamed
  expect time_when(edit attempt, it => it.finding is not none or it.verdict is not none) == "180.0"
  expect attempt.finding == :passed and attempt.tallies.surge < 3 and attempt.tallies.lull == 3
  expect attempt.verdict is none
  run_to(edit attempt, 190)
  expect attempt.verdict == :keeps and attempt.finding == :passed
}

test "a slide of the pivot wins Little Hiccup's medal, on the last tick and no sooner" {
  var attempt = inspected(volcanoes[0])
  run_to(edit attempt, 70)
  attempt.apply(:slide(:a, 40))
  _ = time_when(edit attempt, it => it.finding is not none)
  expect attempt.mountain.ticks == 18_000
  expect attempt.finding == :medal(11) and attempt.tallies == Tallies { surge: 8, lull: 3 }
}

test "left alone, The Archbishop jams in the lull, recovers, and can be inspected afresh" {
  var attempt = inspected(volcanoes[4])
  _ = time_when(edit attempt, it => it.mood() == :jammed)
  expect 14_000 < attempt.mountain.ticks < 14_100 and attempt.finding == :jammed(:lull)
  run_to(edit attempt, 170)
  expect attempt.verdict == :keeps and attempt.finding == :jammed(:lull)
  attempt.invite()
  expect attempt.mountain.spell() == :notice
  expect attempt.tallies == Tallies { surge: 0, lull: 0 } and attempt.finding is none
}

test "moving the whale wins The Archbishop's medal" {
  var attempt = inspected(volcanoes[4])
  entered = attempt.mountain.gas.entered
  run_to(edit attempt, 70)
  attempt.apply(:move(:whale, :outer_end(:c)))
  attempt.apply(:slide(:b, 31))
  run_to(edit attempt, 120)
  attempt.apply(:move(:whale, :stores))
  run_to(edit attempt, 180)
  expect attempt.finding is some(:medal(_))
  expect attempt.tallies.surge >= 8 and attempt.tallies.lull >= 4
  expect attempt.mountain.gas.entered - entered == 4_400_000
}

test "an untied rope fails for a gallop, and the finding lasts until the next cork" {
  var attempt = inspected(volcanoes[0])
  run_to(edit attempt, 70)
  attempt.apply(:move(:bell_rope, :stores))
  _ = time_when(edit attempt, it => it.mood() == :galloping)
  expect attempt.mountain.ticks < 7200 and attempt.finding == :galloped(:surge)
  run_for(edit attempt, 60)
  expect attempt.mood() == :erupted and attempt.finding == :galloped(:surge)
  expect attempt.recorked().finding is none and attempt.recorked().mountain.spell() is none
}

test "the medal takes three breaths in the surge and two in the lull" {
  expect Tallies { surge: 3, lull: 2 }.finding() == :medal(5)
  expect Tallies { surge: 2, lull: 9 }.finding() == :passed
  expect Tallies { surge: 9, lull: 1 }.finding() == :passed
}

test "an invitation does nothing to a mountain that broods, pants or is being inspected" {
  (start, seconds, mood) = each(
    (Attempt(volcanoes[0]), 5, Mood.brooding),
    (with_pivots_at(52, volcanoes[0]), 60, Mood.panting),
    (inspected(volcanoes[0]), 65, Mood.breathing),
  )

  var attempt = start
  run_to(edit attempt, seconds)
  expect attempt.mood() == mood
  before = copy attempt
  attempt.invite()
  expect attempt == before
}

test "whatever the player does, the finding is what an onlooker would make it" (seed: u32) {
  set_time_limit(120s)
  var rng = random.new(seed)
  volcano = volcanoes[rng.below(volcanoes.size)]
  var attempt = answered(volcano)
  for _ in 0..3500 + rng.below(6000) { attempt.tick() }
  attempt.invite()

  var surge = 0, lull = 0
  for tick in 0..120 * ticks_per_second {
    expect attempt.finding is none and attempt.verdict is none
    if rng.below(3000) == 0 {
      beam = attempt.mountain.engine.beams()[rng.below(volcano.answer.size)]
      pivot = attempt.mountain.engine.setting(beam).pivot + rng.below(15) - 7
      attempt.apply(:slide(beam, pivot.clamp(nearest_pivot, farthest_pivot)))
    }

    run = attempt.breathing.streak
    attempt.tick()
    if attempt.mood() is :jammed | :galloping {
      expect (attempt.mood(), attempt.finding) is (:jammed, some(:jammed(_)))
        | (:galloping, some(:galloped(_)))
      expect attempt.mountain.inflow()
        == volcano.nature.inflow(attempt.mountain.ticks, attempt.mountain.temper)
      return
    }

    if attempt.breathing.streak > run and 1000 <= tick < 6000 { surge += 1 }
    if attempt.breathing.streak > run and 7000 <= tick { lull += 1 }
  }

  expect attempt.finding == if surge >= 3 and lull >= 2 { :medal(surge + lull) } else { :passed }
}
