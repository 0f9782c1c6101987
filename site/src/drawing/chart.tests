import ../playing { level_of, open_volcano, rig }

import test_tabs { BrowserTab, css, wait }

// The pen's line, read back as feet.
fn charted(tab: BrowserTab) -> List<F64> {
  path = tab.attribute(css("#trace"), "d") else ""
  path.split('L')
    .list()
    .filter_map(point => (188.0 - try (try point.cut(' ').1).trim().to_float()) / 1.5)
}

test "the pen's line ends at the cork's height, and peaks just past the tag" with test_tabs {
  tab = open_volcano()
  rig(tab, "bell_rope", trip: 60, pivot: 42)
  expect level_of(tab, "#tag-a") == 98.0 and tab.texts(css("#tag-a")) == ["A 60 ft"]
  wait(40s)
  feet = charted(tab)
  expect feet.size == 500
  expect 60.0 < (feet.max() else 0.0) < 62.0
  expect (feet[499] + level_of(tab, "#cork") / 1.5).abs() < 2.0
}
