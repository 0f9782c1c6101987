import ./nature { Vent }
import ./units { ticks_per_second }

fn rigged(changes: [Edit]) -> Mountain {
  vent = Vent { bore: 60, lid_tons: 20 }
  var mountain = Mountain(Nature { flow: 110, vents: [vent, vent] }, Part.all)
  for change in changes { mountain.apply(change) }
  mountain
}

// Returns false if it doesn't happen in three minutes.
fn Mountain.runs_until(edit self, happens: fn(Mountain) -> Bool) -> Bool {
  for _ in 0..180 * ticks_per_second {
    if happens(self) { return true }
    @tick(false)
  }

  false
}

test "left alone, it throws its cork, and the gas follows through the crater" {
  var mountain = rigged([:move(:whale, :outer_end(:a))])
  expect mountain.runs_until(it => it.cork.seating == :gone)
  expect mountain.gas.escaped() == 0
  expect mountain.runs_until(it => it.gas.inside < 10_000)
  expect mountain.gas.plumes[crater].escaped == mountain.gas.entered - mountain.gas.inside
}

test "venting too late makes it gallop before the lid has moved" {
  var mountain = rigged([:move(:bell_rope, :inner_end(:a)), :set_tag(:a, 85)])
  expect mountain.runs_until(it => it.temper > 0)
  expect mountain.gas.escaped() == 0
  expect mountain.runs_until(it => it.lift(:a) > 0)
  expect mountain.lift(:b) == 0
}

test "venting too eagerly jams the cork, stores up pressure, and ends in a launch" {
  var mountain = rigged([
    :move(:bell_rope, :inner_end(:a)), :move(:elephant, :outer_end(:a)), :set_tag(:a, 30),
    :slide(:a, 30),
  ])
  expect mountain.runs_until(it => it.cork.seating == :jammed)
  expect mountain.runs_until(it => it.pressure() > 99_000)
  expect mountain.cork.height == 0
  expect mountain.runs_until(it => it.cork.seating == :gone)
}

test "no run of edits makes gas vanish between one tick and the next" (steps: List<(Edit, u8)>) {
  var mountain = rigged([:move(:rubber, :inner_end(:b)), :set_tag(:b, 25)])
  expect mountain.runs_until(it => it.lift(:b) > 0)
  for (change, ticks) in steps {
    mountain.apply(change)
    for _ in 0..ticks {
      expected = mountain.gas.entered + mountain.nature.inflow(mountain.ticks, mountain.temper)
      mountain.tick(true)
      expect mountain.gas.inside + mountain.gas.escaped() == expected
    }
  }
}

test "a new cork doesn't sink under the ballast that the last one had" {
  var mountain = rigged([:move(:whale, :cork_top)]).recorked()
  expect not mountain.runs_until(it => it.cork.seating == :jammed)
}
