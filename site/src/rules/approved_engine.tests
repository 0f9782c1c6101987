// The last engine that was said to keep, and what comes of putting it back.
import ./engine { Edit }
import ./inspection { Tallies }
import ./samples {
  answered, answered_for_a_minute, bound_to_launch, doomed_edits, inspected, old_unfaithful,
  run_for, run_to, slow_to_jam, time_when,
}
import ./volcanoes { volcanoes }

test "every part, pivot and tag goes back at once, and the mountain never knows the difference" {
  var untouched = answered_for_a_minute(volcanoes[5])
  var attempt = copy untouched
  expect not attempt.can_put_back()
  for change in [
    Edit.move(:whale, :outer_end(:b)), :move(:chain, :inner_end(:d)), :move(:anvil, :cork_top),
    :set_tag(:d, 50), :slide(:c, 60),
  ] {
    attempt.apply(change)
    expect attempt.can_put_back()
  }

  attempt.put_back()
  expect attempt.mountain == untouched.mountain and not attempt.can_put_back()
  run_to(edit attempt, 120)
  run_to(edit untouched, 120)
  expect attempt.mountain == untouched.mountain
}

test "the breath in which it's put back doesn't count, and the run carries on" {
  var attempt = answered_for_a_minute(volcanoes[0])
  attempt.apply(:slide(:a, 40))
  _ = time_when(edit attempt, it => not it.breathing.is_assisted)
  streak = attempt.breathing.streak
  attempt.put_back()
  expect attempt.breathing.is_assisted and attempt.breathing.streak == streak >= 3
  _ = time_when(edit attempt, it => not it.breathing.is_assisted)
  expect attempt.breathing.streak == streak
}

test "an engine that's rigged again by hand needs no putting back, and waits for its verdict" {
  var attempt = answered_for_a_minute(volcanoes[0])
  attempt.apply(:slide(:a, 40))
  attempt.apply(:slide(:a, 42))
  before = copy attempt
  attempt.put_back()
  expect attempt == before and not attempt.can_put_back() and attempt.verdict is none
}

test "an engine that was only warned about is never put back" {
  var attempt = bound_to_launch()
  run_to(edit attempt, 68)
  expect attempt.verdict == :jams
  attempt.apply(:slide(:a, 40))
  expect not attempt.can_put_back()
}

test "a later warning doesn't make it forget the engine, and it can be put back in a jam" {
  var attempt = slow_to_jam()
  engine = copy attempt.mountain.engine
  _ = time_when(edit attempt, it => it.mood() == :jammed)
  attempt.apply(:slide(:a, 40))
  attempt.put_back()
  expect attempt.mountain.engine == engine and attempt.mood() == :jammed and attempt.verdict is none
}

test "it's remembered through a launch, and a new cork is judged by the usual rule" {
  var attempt = answered_for_a_minute(volcanoes[0])
  engine = copy attempt.mountain.engine
  attempt.apply(:move(:bell_rope, :stores))
  _ = time_when(edit attempt, it => it.mood() == :erupted)
  in_flight = copy attempt
  attempt.put_back()
  expect attempt == in_flight and not attempt.can_put_back()

  attempt = attempt.recorked()
  attempt.put_back()
  expect attempt.mountain.engine == engine
  _ = time_when(edit attempt, it => it.verdict is not none or it.was_tamed)
  expect attempt.mountain.ticks == 4879 and attempt.verdict == :keeps
}

test "an inspection carries on when it's put back, with no verdict" {
  var attempt = inspected(volcanoes[0])
  run_to(edit attempt, 70)
  attempt.apply(:slide(:a, 40))
  run_to(edit attempt, 120)
  attempt.put_back()
  expect attempt.mountain.engine.setting(:a).pivot == 42 and attempt.verdict is none
  expect attempt.mountain.programme == 6000 and attempt.tallies == Tallies { surge: 8, lull: 0 }
  run_for(edit attempt, 60)
  expect attempt.finding == :medal(11)
}

test "with a full run, the verdict comes before the clock moves again" {
  var attempt = answered_for_a_minute(volcanoes[0])
  attempt.apply(:slide(:a, 40))
  run_to(edit attempt, 62)
  expect attempt.verdict is none
  attempt.put_back()
  expect attempt.verdict == :keeps and attempt.mountain.ticks == 6200
}

test "with a run that's a breath short, putting it back brings no verdict" {
  var attempt = answered_for_a_minute(volcanoes[0]).recorked()
  _ = time_when(edit attempt, it => it.breathing.streak == 2)
  attempt.apply(:slide(:a, 40))
  attempt.put_back()
  expect attempt.verdict is none and not attempt.was_tamed
}

test "the verdict is a warning if the engine's jam has since come within five minutes" {
  var attempt = slow_to_jam()
  run_to(edit attempt, 85)
  expect attempt.verdict == :keeps
  attempt.apply(:slide(:a, 40))
  attempt.put_back()
  expect attempt.verdict == :jams
  expect time_when(edit attempt, it => it.mood() == :jammed) == "384.5"
}

test "the verdict is a warning if it's put back too late to stop a gallop" {
  var attempt = answered_for_a_minute(volcanoes[0])
  attempt.apply(:move(:bell_rope, :stores))
  _ = time_when(edit attempt, it => it.mountain.cork.height > 749_000)
  attempt.put_back()
  expect attempt.verdict == :gallops
  run_for(edit attempt, 1)
  expect attempt.mood() == :galloping
}

test "a good verdict on a press tames the volcano for a new cork" {
  var attempt = answered(old_unfaithful)
  run_to(edit attempt, 65)
  attempt = attempt.recorked()
  for change in doomed_edits { attempt.apply(change) }
  run_to(edit attempt, 68)
  expect attempt.verdict == :jams and not attempt.was_tamed
  attempt.put_back()
  expect attempt.verdict == :keeps and attempt.was_tamed
}
