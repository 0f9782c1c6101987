import ../playing { ledger, open_volcano, rig }

import test_tabs { becomes_true, css, wait }

test "whenever the account shows gas leaving, there's smoke at the open vent" with test_tabs {
  tab = open_volcano("III. The Two Aunts")
  tab.click("Beam B")
  rig(tab, "bell_rope", trip: 45, pivot: 30, weight: "bell")
  var escaped = 0
  for _ in 0..60 {
    wait(400ms)
    if ledger(tab)[2] > escaped { expect tab.count(css("#smoke-b .smoke")) > 0 }
    escaped = ledger(tab)[2]
    if escaped == 0 { expect tab.count(css(".smoke")) == 0 }
    expect tab.count(css("#smoke-a .smoke, #smoke-crater .smoke")) == 0
  }

  expect escaped > 0
  expect tab.attribute(css("#smoke-b"), "transform") == "translate(-646 776)"
}

test "a mountain that breathes blows rings, and one that pants doesn't" with test_tabs {
  set_time_limit(120s)
  (pivot, blows_rings) = each((42, true), (52, false))
  tab = open_volcano()
  rig(tab, "bell_rope", trip: 65, pivot: pivot, weight: "anvil")
  wait(30s)
  expect becomes_true(15s, () => tab.count(css(".ring")) > 0) == blows_rings
}
