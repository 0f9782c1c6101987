import ./attempt { Attempt }
import ./samples { answered, rigged, run_for, time_when }
import ./units { ticks_per_second }

test "the Professor's answer gives the same engine, whatever was rigged before" (
  earlier: List<Edit>,
) {
  volcano = volcanoes[each(0..volcanoes.size)]
  wanted = answered(volcano).mountain.engine
  engine = rigged(volcano, earlier + volcano.answer_as_edits()).mountain.engine
  expect engine.places == wanted.places
  for beam in engine.beams() { expect engine.setting(beam) == wanted.setting(beam) }
}

// Invites the Society, and follows the postscript, taking so many seconds over each change.
fn wins_medal(take attempt: Attempt, seconds_an_edit: Count) -> Bool {
  postscript = copy attempt.volcano.postscript
  attempt.invite()
  invited = attempt.mountain.ticks
  for (due, changes) in [(10, postscript.at_surge), (60, postscript.after_surge)] {
    while attempt.mountain.ticks < invited + due * ticks_per_second { attempt.tick() }
    for change in changes {
      run_for(edit attempt, seconds_an_edit)
      attempt.apply(change)
    }

    if attempt.finding is not none { return false }
  }

  _ = time_when(edit attempt, it => it.finding is not none)
  attempt.finding is some(:medal(_))
}

test "each postscript wins the medal from nine in ten moments after the stamp, with or without pausing" {
  set_time_limit(120s)
  volcano = volcanoes[each(0..volcanoes.size)]

  // This player rigs the answer before the clock starts, or else makes one edit a second.
  seconds_an_edit = each(0, 1)
  var attempt = Attempt(volcano)
  for change in volcano.answer_as_edits() {
    attempt.apply(change)
    run_for(edit attempt, seconds_an_edit)
  }

  _ = time_when(edit attempt, it => it.was_tamed)
  var medals = 0
  for _ in 0..50 {
    if wins_medal(attempt, seconds_an_edit) { medals += 1 }

    // This step is out of time with the breaths and the tides.
    for _ in 0..337 { attempt.tick() }
  }

  expect medals >= 45
}
