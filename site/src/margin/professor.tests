import ../playing { ledger, open_volcano }

import test_tabs { css, wait }

test "the mountain waits while the Professor's letter is read" with test_tabs {
  tab = open_volcano("III. The Two Aunts")
  tab.click("Ask the Professor")
  expect tab.texts(css("dialog li")) == [
    "Beam A. Hawser, opening at 70 ft. Pivot at ×2.13. Piano for a counterweight.",
    "Beam B. Bell rope, opening at 70 ft. Pivot at ×2.57. Bell for a counterweight.",
  ]

  wait(1m)
  tab.press("escape")
  expect ledger(tab) == [52_900, 52_900, 0]
  wait(1s)
  expect 52_900 < ledger(tab)[0] < 56_000
}
