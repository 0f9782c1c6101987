import ./parts { Place }
import ./trials { bound_to_launch, run_to, soon_to_jam, time_when }
import ./volcanoes { volcanoes }

// Runs on, and returns the moods that it passed through.
fn Attempt.watch(edit self, seconds: Count) -> List<Mood> {
  var moods = List<Mood>()
  for _ in 0..seconds * ticks_per_second {
    @tick()
    if moods.last() != @mood() { moods.push(@mood()) }
  }

  moods
}

fn hiccup(changes: [Edit]) -> Attempt {
  var attempt = Attempt(volcanoes[0])
  attempt.apply(:move(:bell_rope, :inner_end(:a)))
  for change in changes { attempt.apply(change) }
  attempt
}

test "every volcano is tamed by its own parts, and goes on breathing for five minutes" {
  volcano = volcanoes[each(0..volcanoes.size)]
  var attempt = Attempt(volcano)
  for change in volcano.answer_as_edits() { attempt.apply(change) }
  for i, rigging in volcano.answer {
    expect attempt.mountain.engine.part_at(:inner_end(Beam.all[i])) == rigging.rope
    expect attempt.mountain.engine.part_at(:outer_end(Beam.all[i])) == rigging.weight
  }

  _ = attempt.watch(75)
  expect attempt.was_tamed
  expect attempt.watch(300) == [:breathing]
}

test "every volcano can be tamed without pausing, at one edit a second" {
  volcano = volcanoes[each(0..volcanoes.size)]
  var attempt = Attempt(volcano)
  for change in volcano.answer_as_edits() {
    attempt.apply(change)
    _ = attempt.watch(1)
  }

  _ = attempt.watch(90)
  expect attempt.was_tamed
}

test "no volcano is tamed just by tying its ropes on" {
  volcano = volcanoes[each(0..volcanoes.size)]
  var attempt = Attempt(volcano)
  for i, rigging in volcano.answer { attempt.apply(:move(rigging.rope, :inner_end(Beam.all[i]))) }
  expect attempt.watch(120).has(:galloping)
  expect not attempt.was_tamed
}

test "a timid lever makes it pant, and a feeble one makes it wheeze" {
  expect hiccup([:cut(:a, 60), :slide(:a, 52)]).watch(60) == [:brooding, :panting]

  // The first pop is one shallow breath, and after that the lid never shuts.
  expect hiccup([:cut(:a, 40), :slide(:a, 65)]).watch(60) == [:brooding, :panting, :wheezing]
}

test "an edit that changes nothing isn't meddling" {
  var attempt = Attempt(volcanoes[0])
  attempt.apply(:move(:anvil, :stores))
  expect not attempt.breathing.is_assisted
  attempt.apply(:move(:anvil, :cork_top))
  expect attempt.breathing.is_assisted
}

test "ballast makes each foot of a breath take longer, as the margin says" {
  ticks_per_foot = [Place.stores, Place.cork_top].map(place => {
    var attempt = hiccup([:cut(:a, 65), :slide(:a, 38), :move(:anvil, place)])
    _ = attempt.watch(60)
    breath = attempt.breathing.last else panic("it never breathed")
    F64(breath.ticks) / F64(breath.depth)
  })

  expect ticks_per_foot[1] > ticks_per_foot[0]
}

test "a complete run doesn't tame a volcano that's about to jam" {
  var attempt = soon_to_jam()
  run_to(edit attempt, 65)
  expect attempt.breathing.streak == 4
  expect time_when(edit attempt, it => it.mood() == :jammed) == "70.5"
  run_to(edit attempt, 300)
  expect not attempt.was_tamed
}

test "a complete run doesn't tame a volcano that goes on to throw its cork" {
  var attempt = bound_to_launch()
  run_to(edit attempt, 68)
  expect attempt.breathing.streak == 4
  expect time_when(edit attempt, it => it.mood() == :erupted) == "254.1"
  expect attempt.ascent?.altitude == 63_912
  expect not attempt.was_tamed
}
