import ./plume { Puff }

test "a vent can't let out more than there is" {
  var gas = Gas(70)
  gas.admit(30)
  gas.release(1, 40)
  gas.release(crater, 500)
  expect (gas.entered, gas.inside, gas.escaped()) == (100, 0, 100)
  expect gas.plumes.map(plume => plume.jet) == [0, 40, 0, 0, 60]
}

test "even one cubic foot becomes a puff, which stays for five seconds" {
  var gas = Gas(10)
  gas.release(0, 1)
  for now in 1..=521 { gas.drift(now, false) }
  expect gas.plumes[0].puffs == [Puff { born: 22, gas: 1, is_ring: false }]
  gas.drift(522, false)
  expect gas.plumes[0].puffs.is_empty() and gas.escaped() == 1
}

test "only the first puff of each breath is a ring" {
  var gas = Gas(1000)
  for now in 0..200 {
    if now % 100 < 44 { gas.release(0, 2) }
    gas.drift(now, true)
  }

  expect gas.plumes[0].puffs.map(puff => puff.is_ring) == [true, false, true, false]
}
