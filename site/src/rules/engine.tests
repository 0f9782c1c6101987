fn two_beams() -> Engine { Engine(2, [:chain, :hawser, :anvil, :whale]) }

test "a part from the stores sends the one that it replaces back there" {
  var engine = two_beams()
  engine.apply(:move(:anvil, :outer_end(:a)))
  engine.apply(:move(:whale, :outer_end(:a)))
  expect engine.tons_at(:outer_end(:a)) == 18
  expect engine.places[:anvil] == :stores
}

test "two fitted parts change places" {
  var engine = two_beams()
  engine.apply(:move(:anvil, :cork_top))
  engine.apply(:move(:whale, :outer_end(:b)))
  engine.apply(:move(:whale, :cork_top))
  expect (engine.tons_at(:cork_top), engine.tons_at(:outer_end(:b))) == (18, 3)
}

test "putting a part away takes nothing else out of the stores" {
  var engine = two_beams()
  engine.apply(:move(:whale, :cork_top))
  engine.apply(:move(:whale, :stores))
  expect engine == two_beams()
}

test "a wrong place, a missing beam and a part that wasn't supplied are all refused" {
  var engine = two_beams()
  engine.apply(:move(:chain, :cork_top))
  engine.apply(:move(:anvil, :inner_end(:a)))
  engine.apply(:move(:chain, :inner_end(:c)))
  engine.apply(:move(:piano, :cork_top))
  expect engine == two_beams()
}

test "each beam has settings of its own" {
  var engine = two_beams()
  engine.apply(:slide(:b, 30))
  engine.apply(:set_tag(:a, 45))
  expect engine.setting(:a) == Setting { pivot: 55, tag: 45 }
  expect engine.setting(:b) == Setting { pivot: 30, tag: 80 }
}
