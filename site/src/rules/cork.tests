fn Cork.hold(edit self, tons: Count, seconds: Count, ballast: Tons = 0) {
  for _ in 0..seconds * ticks_per_second {
    @tick(Forces { pressure: tons * ton, ballast, load: 0, shaking: 0 })
  }
}

fn Cork.feet(self) -> Int { (@height + foot / 2) / foot }

test "it floats where the pressure bears it, and lower with ballast" {
  var cork = Cork()
  cork.hold(60, 9)
  expect cork.feet() == 50
  cork.hold(60, 9, ballast: 12)
  expect cork.feet() == 20
}

test "a jam holds far more than would launch a free cork" {
  var cork = Cork()
  cork.hold(30, 2)
  cork.hold(100, 2)
  expect cork.seating == :jammed
  cork.hold(101, 2)
  expect cork.seating == :gone
}

test "a second jam is harder, unless the cork has had time to recover" {
  (rest, tons) = each((2, 130), (16, 100))
  var cork = Cork()
  cork.hold(30, 2)
  cork.tick(Forces { pressure: 101 * ton, ballast: 0, load: 0, shaking: 0 })
  cork.hold(50, rest)
  cork.hold(30, 2)
  expect cork.breaking_pressure(0) == tons * ton
}
