// Its rope goes taut at 42 feet, and its outer end moves three feet for every two of the inner.
fn sample(imbalance: Imbalance = 20) -> Lever {
  Lever { rope: :bell_rope, setting: Setting { pivot: 40, tag: 60 }, imbalance }
}

fn settled(lever: Lever, height: Height) -> Lift {
  var lid = Lid {}
  for _ in 0..100 { lid = lever.next_lid(lid, height, false) }
  lid.lift
}

test "a lid sticks until the cork reaches its tag, and then takes up all the stretch" {
  expect settled(sample(), 60 * foot - 1) == 0
  expect settled(sample(), 60 * foot) == 27 * foot
  expect settled(sample(), 90 * foot) == 40 * foot
}

test "a counterweight makes the lid close more slowly" {
  expect sample(imbalance: 20).next_lid(Lid { lift: foot }, 0, false).lift == foot - 1600
  expect sample(imbalance: 2).next_lid(Lid { lift: foot }, 0, false).lift == foot - 160
}

test "the cork feels the lid more as the rope stretches, and not at all once it has dropped away" {
  expect sample().load(0, 42 * foot) == 0
  expect sample().load(0, 51 * foot) == 4500
  expect sample().load(27 * foot, 60 * foot) == 9000
  expect sample().load(27 * foot, 59 * foot) == 0
}

test "a lid that's ajar in a stall sinks shut though the cork stirs, and then pops as ever" {
  var lid = Lid { lift: 12 * foot }
  expect sample().next_lid(lid, 50 * foot, false) == lid
  lid = sample().next_lid(lid, 50 * foot, true)
  for _ in 0..73 { lid = sample().next_lid(lid, 55 * foot, false) }
  expect lid.lift == 1600
  for _ in 0..10 { lid = sample().next_lid(lid, 60 * foot - 1, false) }
  expect lid == Lid {}
  expect sample().next_lid(lid, 60 * foot, false) == Lid { lift: 6000 }
}

test "a cork at the tag holds its lid up, even one that was sinking" {
  lid = Lid { lift: 27 * foot, is_sinking: each(false, true) }
  expect sample().next_lid(lid, 60 * foot, true) == Lid { lift: 27 * foot }
}
