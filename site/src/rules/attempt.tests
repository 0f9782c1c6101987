import ./parts { Beam, Place }
import ./samples {
  answered, bound_to_launch, drawn_edits, fitting, inspected, old_unfaithful, rigged, run_for,
  run_to, slow_to_jam, soon_to_gallop, soon_to_jam, soon_to_wheeze, time_when, with_pivots_at,
}
import ./volcanoes { volcanoes }

import random

// Runs on, and returns the moods that it passed through.
fn Attempt.watch(edit self, seconds: Count) -> List<Mood> {
  var moods = List<Mood>()
  for _ in 0..seconds * ticks_per_second {
    @tick()
    if moods.last() != @mood() { moods.push(@mood()) }
  }

  moods
}

fn hiccup(changes: [Edit]) -> Attempt {
  var attempt = Attempt(volcanoes[0])
  attempt.apply(:move(:bell_rope, :inner_end(:a)))
  for change in changes { attempt.apply(change) }
  attempt
}

test "every volcano is tamed by its own parts with no trouble, and breathes for five minutes more" {
  volcano = volcanoes[each(0..volcanoes.size)]
  var attempt = answered(volcano)
  for i, rigging in volcano.answer {
    expect attempt.mountain.engine.part_at(:inner_end(Beam.all[i])) == rigging.rope
    expect attempt.mountain.engine.part_at(:outer_end(Beam.all[i])) == rigging.weight
  }

  expect attempt.watch(75) == [:brooding, :breathing]
  expect attempt.was_tamed
  expect attempt.watch(300) == [:breathing]
}

test "every volcano can be tamed without pausing, at one edit a second" {
  volcano = volcanoes[each(0..volcanoes.size)]
  var attempt = Attempt(volcano)
  for change in volcano.answer_as_edits() {
    attempt.apply(change)
    _ = attempt.watch(1)
  }

  _ = attempt.watch(90)
  expect attempt.was_tamed
}

test "no volcano is tamed just by tying its ropes on" {
  volcano = volcanoes[each(0..volcanoes.size)]
  var attempt = Attempt(volcano)
  for i, rigging in volcano.answer { attempt.apply(:move(rigging.rope, :inner_end(Beam.all[i]))) }
  expect attempt.watch(120).has(:galloping)
  expect not attempt.was_tamed
}

test "a timid lever makes it pant, and a feeble one makes it wheeze" {
  expect hiccup([:set_tag(:a, 60), :slide(:a, 52)]).watch(60) == [:brooding, :panting]

  // The first pop is one shallow breath, and after that the lid never shuts.
  expect hiccup([:set_tag(:a, 40), :slide(:a, 65)]).watch(60) == [:brooding, :panting, :wheezing]
}

test "an edit that changes nothing isn't meddling" {
  var attempt = Attempt(volcanoes[0])
  attempt.apply(:move(:anvil, :stores))
  expect not attempt.breathing.is_assisted
  attempt.apply(:move(:anvil, :cork_top))
  expect attempt.breathing.is_assisted
}

test "ballast makes each foot of a breath take longer, as the margin says" {
  ticks_per_foot = [Place.stores, Place.cork_top].map(place => {
    var attempt = hiccup([:set_tag(:a, 65), :slide(:a, 38), :move(:anvil, place)])
    _ = attempt.watch(60)
    breath = attempt.breathing.last else panic("it never breathed")
    F64(breath.ticks) / F64(breath.depth)
  })

  expect ticks_per_foot[1] > ticks_per_foot[0]
}

test "a complete run doesn't tame a volcano that's about to jam" {
  var attempt = soon_to_jam()
  run_to(edit attempt, 65)
  expect attempt.breathing.streak == 4 and attempt.verdict == :jams
  expect time_when(edit attempt, it => it.mood() == :jammed) == "70.5"
  run_to(edit attempt, 300)
  expect not attempt.was_tamed
}

test "a complete run doesn't tame a volcano that goes on to throw its cork" {
  var attempt = bound_to_launch()
  run_to(edit attempt, 68)
  expect attempt.breathing.streak == 4 and attempt.verdict == :jams
  expect time_when(edit attempt, it => it.mood() == :erupted) == "254.1"
  expect attempt.ascent?.altitude == 63_912
  expect not attempt.was_tamed
}

test "a complete run doesn't tame a volcano that's going to gallop" {
  var attempt = soon_to_gallop()
  expect time_when(edit attempt, it => it.breathing.streak == 4) == "69.2"
  expect attempt.verdict == :gallops
  expect time_when(edit attempt, it => it.mood() == :galloping) == "133.1"
  expect attempt.verdict is none and not attempt.was_tamed
}

test "a warning of a wheeze costs neither the run, a taming nor the remembered engine" {
  var attempt = soon_to_wheeze()
  approved = copy attempt.approved
  run_to(edit attempt, 75)
  expect attempt.verdict == :wheezes and attempt.breathing.streak >= 5
  expect attempt.was_tamed and attempt.approved == approved and attempt.can_put_back()
}

test "mending an engine that wouldn't keep withdraws the warning, and doesn't cost the run" {
  var attempt = bound_to_launch()
  run_to(edit attempt, 70)
  for change in [Edit.slide(:a, 40), :slide(:b, 39), :move(:anvil, :outer_end(:b))] {
    attempt.apply(change)
    expect attempt.verdict is none and attempt.breathing.streak == 4
  }

  expect time_when(edit attempt, it => it.verdict is not none) == "88.5"
  expect attempt.was_tamed
}

test "spoiling an engine withdraws the promise, but not the taming" {
  var attempt = answered(old_unfaithful)
  run_to(edit attempt, 65)
  for change in old_unfaithful.answer_as_edits() { attempt.apply(change) }
  expect attempt.verdict == :keeps
  for change in [
    Edit.move(:bell, :stores), :set_tag(:a, 60), :slide(:a, 29), :set_tag(:b, 60), :slide(:b, 45),
  ] {
    attempt.apply(change)
    expect attempt.verdict is none
  }

  expect time_when(edit attempt, it => it.verdict == :keeps or it.mood() == :jammed) == "120.2"
  expect attempt.mood() == :jammed and attempt.was_tamed
}

test "a jam that was too far off to deny a taming is warned of once it's within five minutes" {
  var attempt = slow_to_jam()
  expect time_when(edit attempt, it => it.was_tamed) == "64.1"
  expect time_when(edit attempt, it => it.verdict != :keeps) == "85.4"
  expect attempt.verdict == :jams
  expect time_when(edit attempt, it => it.mood() == :jammed) == "384.5"
  expect attempt.was_tamed
}

test "a promise ends with its run, and one more full breath doesn't bring it back" {
  var attempt = rigged(
    old_unfaithful,
    fitting(:a, :chain, tag: 70, pivot: 31, weight: :elephant)
      + fitting(:b, :rubber, tag: 70, pivot: 26),
  )
  run_to(edit attempt, 100)
  expect attempt.verdict == :keeps
  expect time_when(edit attempt, it => it.mood() == :panting) == "109.5"
  expect attempt.verdict is none
  _ = time_when(edit attempt, it => it.mood() == :breathing)
  expect attempt.breathing.streak == 1 and attempt.verdict is none and attempt.was_tamed
}

test "the Professor's answers tame their volcanoes as soon as the run is complete" {
  (rank, ticks) = each((0, 4879), (1, 4787), (2, 5360), (3, 6255), (4, 4310), (5, 5854))
  var attempt = answered(volcanoes[rank])
  _ = time_when(edit attempt, it => it.was_tamed)
  expect attempt.mountain.ticks == ticks
  expect attempt.breathing.streak == volcanoes[rank].breaths
}

test "a new cork is judged afresh, and not by what was foreseen for the last" {
  var attempt = slow_to_jam()
  run_to(edit attempt, 90)
  expect attempt.verdict == :jams
  attempt = attempt.recorked()
  _ = time_when(edit attempt, it => it.verdict is not none)
  expect attempt.verdict == :keeps and attempt.breathing.streak == 4
}

test "verdicts leave the mountain just as it would have been with nobody to judge it" {
  var attempt = each(soon_to_jam(), soon_to_gallop(), slow_to_jam())
  var unjudged = copy attempt.mountain
  for _ in 0..100 * ticks_per_second {
    unjudged.tick(blows_rings: attempt.mood() == :breathing)
    attempt.tick()
  }

  expect attempt.mountain == unjudged
}

test "no tick runs the forecast on by more than a second, even to give a verdict" {
  volcano = volcanoes[each(0..volcanoes.size)]
  var attempt = answered(volcano)

  // The second verdict follows an edit, so it needs a new forecast.
  for _ in 0..2 {
    while attempt.verdict is none {
      foreseen = max(attempt.forecast.ahead.ticks, attempt.mountain.ticks)
      attempt.tick()
      expect attempt.forecast.ahead.ticks - foreseen <= ticks_per_second
    }

    attempt.apply(:set_tag(:a, 90))
    attempt.apply(:set_tag(:a, volcano.answer[0].tag))
    expect attempt.verdict is none
  }
}

test "the first verdict after an inspection runs the forecast on by a second at most" {
  var attempt = inspected(volcanoes[each(0..volcanoes.size)])
  while attempt.verdict is none and attempt.mood() != :erupted {
    foreseen = max(attempt.forecast.ahead.ticks, attempt.mountain.ticks)
    attempt.tick()
    expect attempt.forecast.ahead.ticks - foreseen <= ticks_per_second
  }
}

test "the Professor's answer doesn't jam The Archbishop on its first breath" {
  var attempt = answered(volcanoes[4])
  expect attempt.watch(20) == [:brooding, :breathing]
}

test "the Professor's pivots bring a mountain out of a wheeze, with no jam or gallop" {
  (rank, pivot) = each((2, 45), (4, 50), (5, 50))
  var attempt = with_pivots_at(pivot, volcanoes[rank])
  expect attempt.watch(60).has(:wheezing)
  for change in volcanoes[rank].answer_as_edits() { attempt.apply(change) }
  expect not attempt.watch(120).any(mood => mood is :jammed | :galloping)
  expect attempt.was_tamed
}

test "the Professor's answer tames within two minutes of any moment, if the cork stays in" (
  seed: u32,
) {
  set_time_limit(120s)
  var rng = random.new(seed)
  volcano = volcanoes[rng.below(volcanoes.size)]
  var attempt = Attempt(volcano)
  for _ in 0..=rng.below(3) {
    for change in drawn_edits(volcano, edit rng) { attempt.apply(change) }
    for _ in 0..rng.below(60 * ticks_per_second) { attempt.tick() }
    if attempt.mood() == :erupted { attempt = attempt.recorked() }
  }

  seconds_an_edit = rng.below(3)
  for change in volcano.answer_as_edits() {
    run_for(edit attempt, seconds_an_edit)
    if attempt.mood() == :erupted { attempt = attempt.recorked() }
    attempt.apply(change)
  }

  run_for(edit attempt, 120)

  // The answer may have come too late for this cork, but it does for the next.
  if attempt.mood() == :erupted {
    attempt = attempt.recorked()
    run_for(edit attempt, 75)
  }

  expect attempt.was_tamed
}

test "until it wheezes, a mountain moves just as it was recorded to" {
  var rng = random.new(1)
  var heights = 0
  for i in 0..120 {
    volcano = volcanoes[i % volcanoes.size]
    var attempt = rigged(volcano, drawn_edits(volcano, edit rng))
    while attempt.mountain.ticks < 60 * ticks_per_second
        and attempt.mood() is not :wheezing | :erupted {
      attempt.tick()
      heights += attempt.mountain.cork.height
    }
  }

  expect heights == 150_901_800_752
}
