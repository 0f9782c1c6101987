import ./mountain { Mountain }
import ./samples { inspected }
import ./volcanoes { volcanoes }

// Runs on, and returns each tick at which the cubic feet a second changed, with their new figure.
fn changes_of_flow(edit mountain: Mountain, seconds: Int) -> List<(Int, Int)> {
  var changes = List<(Int, Int)>()
  for _ in 0..seconds * ticks_per_second {
    (now, entered) = (mountain.ticks, mountain.gas.entered)
    mountain.tick(false)
    flow = (mountain.gas.entered - entered) * ticks_per_second
    if changes.last()?.1 != flow { changes.push((now, flow)) }
  }

  changes
}

test "Little Hiccup gets notice, a surge, ordinary gas and a lull, and then ordinary gas again" {
  var mountain = inspected(volcanoes[0]).mountain
  entered = mountain.gas.entered
  expect changes_of_flow(edit mountain, 120)
    == [(6000, 11_000), (7000, 33_000), (12_000, 11_000), (13_000, 5500)]
  expect mountain.gas.entered - entered == 2_145_000 and mountain.programme is none
  expect changes_of_flow(edit mountain, 120) == [(18_000, 11_000)]
}

test "The Archbishop's lull ends with its jam" {
  var mountain = inspected(volcanoes[4]).mountain
  changes = changes_of_flow(edit mountain, 120)
  expect changes.map(change => change.1) == [40_000, 60_000, 40_000, 12_000, 40_000]
  expect 14_000 < changes[4].0 < 14_100
}

test "each volcano's surge and lull are its own percentages, on top of any tide" (now: u16) {
  (rank, surge, lull) =
    each((0, 300, 50), (1, 250, 40), (2, 175, 40), (3, 200, 40), (4, 150, 30), (5, 150, 40))
  nature = volcanoes[rank].nature
  usual = nature.inflow(now, 0)
  expect Spell.all.map(spell => nature.inflow(now, 0, spell: spell))
    == [usual, usual * surge / 100, usual, usual * lull / 100]
}
