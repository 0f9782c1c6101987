// The cork waits at 60 feet, drops by `depth`, and comes back.
fn Breathing.breathe(edit self, depth: Count, ticks: Count) {
  for _ in 0..ticks - 2 { @observe(60 * foot) }
  @observe((60 - depth) * foot)
  @observe(60 * foot)
}

test "a breath has to be both deep enough and slow enough" {
  (depth, ticks, grade, streak) =
    each((30, 500, Grade.full, 2), (29, 500, Grade.shallow, 0), (30, 499, Grade.hasty, 0))
  var breathing = Breathing(30)
  breathing.breathe(40, 700)
  breathing.breathe(depth, ticks)
  expect breathing.last == Breath { depth, ticks, grade }
  expect breathing.streak == streak
}

test "a tremor isn't a breath" {
  var breathing = Breathing(30)
  breathing.breathe(3, 700)
  expect breathing.last is none
}

test "an assisted breath neither adds to the run nor ends it" {
  var breathing = Breathing(30)
  breathing.breathe(40, 700)
  breathing.assist()
  breathing.breathe(40, 700)
  expect breathing.streak == 1
  breathing.breathe(40, 700)
  expect breathing.streak == 2
}

test "trouble ends the run, and the breath that it came in doesn't start another" {
  var breathing = Breathing(30)
  breathing.breathe(40, 700)
  breathing.spoil(:jammed)
  breathing.breathe(40, 700)
  expect breathing.streak == 0 and breathing.last is none
}
