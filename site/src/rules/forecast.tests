import ./samples { old_unfaithful, rigged, slow_to_jam, soon_to_jam }

fn verdict_for(mountain: Mountain) -> Verdict {
  var forecast = Forecast(mountain)
  forecast.verdict(mountain)
}

test "a jam in exactly five minutes is foreseen, and one a tick later isn't" {
  var jammed = slow_to_jam().mountain
  while jammed.cork.seating != :jammed { jammed.tick(true) }
  var mountain = slow_to_jam().mountain
  while jammed.ticks - mountain.ticks > 30_001 { mountain.tick(true) }
  expect verdict_for(mountain) == :keeps
  mountain.tick(true)
  expect verdict_for(mountain) == :jams
}

test "a mountain that will throw its cork is seen to gallop first" {
  expect verdict_for(rigged(old_unfaithful, []).mountain) == :gallops
}

test "work that's done beforehand never changes the verdict" (steps: [(u8, u16); 3]) {
  var mountain = each(soon_to_jam(), slow_to_jam()).mountain
  var forecast = Forecast(mountain)
  for (quarter_seconds, effort) in steps {
    forecast.prepare(mountain, effort)
    for _ in 0..Int(quarter_seconds) * ticks_per_second / 4 { mountain.tick(true) }
    expect forecast.verdict(mountain) == verdict_for(mountain)
  }
}
