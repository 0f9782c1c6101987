import ../playing { last_one, level_of, open_volcano, rig }

import test_tabs { BrowserTab, css, wait }

// The pen's line, read back as feet.
fn charted(tab: BrowserTab) -> List<F64> {
  path = tab.attribute(css("#trace"), "d") else ""
  path.split('L')
    .list()
    .filter_map(point => (188.0 - try (try point.cut(' ').1).trim().to_float()) / 1.5)
}

test "the pen's line ends at the cork's height, and peaks just past the tag" with test_tabs {
  tab = open_volcano()
  rig(tab, "bell_rope", tag: 60, pivot: 42)
  expect level_of(tab, "#tag-a") == 98.0 and tab.texts(css("#tag-a")) == ["A 60 ft"]
  wait(40s)
  feet = charted(tab)
  expect feet.size == 500
  expect 60.0 < (feet.max() else 0.0) < 62.0
  expect (feet[499] + level_of(tab, "#cork") / 1.5).abs() < 2.0
}

test "the margin's figures for a breath are those of the pen's line" with test_tabs {
  set_time_limit(120s)
  tab = open_volcano()
  rig(tab, "bell_rope", tag: 65, pivot: 38)
  tab.click("Hurry")
  wait(25s)
  feet = charted(tab)
  crossings = List.filled_by(499, i => i).filter(i => feet[i] < 45.0 <= feet[i + 1])
  figures = last_one(tab).split(' ').list().filter_map(word => word.to_float())

  // The margin rounds down, and the line has a point every 0.06 seconds.
  expect (figures[0] + 0.5).is_near((feet.max() else 0.0) - (feet.min() else 0.0), 0.6)
  expect (figures[1] + 0.05).is_near(F64(crossings[1] - crossings[0]) * 0.06, 0.12)
}
