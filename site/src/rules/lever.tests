// Its rope goes taut at 42 feet, and its outer end moves three feet for every two of the inner.
fn sample(imbalance: Imbalance = 20) -> Lever {
  Lever { rope: :bell_rope, setting: Setting { pivot: 40, trip: 60 }, imbalance }
}

fn settled(lever: Lever, height: Height) -> Lift {
  var lift: Lift = 0
  for _ in 0..100 { lift = lever.next_lift(lift, height) }
  lift
}

test "a lid sticks until the cork reaches its mark, and then takes up all the stretch" {
  expect settled(sample(), 60 * foot - 1) == 0
  expect settled(sample(), 60 * foot) == 27 * foot
  expect settled(sample(), 90 * foot) == 40 * foot
}

test "a counterweight makes the lid close more slowly" {
  expect sample(imbalance: 20).next_lift(foot, 0) == foot - 1600
  expect sample(imbalance: 2).next_lift(foot, 0) == foot - 160
}

test "the cork feels the lid more as the rope stretches, and not at all once it has dropped away" {
  expect sample().load(0, 42 * foot) == 0
  expect sample().load(0, 51 * foot) == 4500
  expect sample().load(27 * foot, 60 * foot) == 9000
  expect sample().load(27 * foot, 59 * foot) == 0
}
