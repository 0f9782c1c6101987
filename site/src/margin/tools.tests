import ../playing { open_volcano }

import test_tabs { css, wait }

with test_tabs

test "on a small phone, the register opens at its first volcano" {
  tab = open_volcano()
  tab.resize(360, 640)
  tab.click("Register")
  wait(1s)
  expect tab.bounding_box(css("dialog tbody tr:first-child")).y >= 0.0
}

test "in a short window, Tab doesn't leave the ballast's list under the pace buttons" {
  tab = open_volcano("VI. Her Immensity")
  tab.resize(1280, 535)
  tab.press_in("Counterweight", "tab")
  expect tab.is_focused("Ballast on cork")
  expect not tab.bounding_box(css(":focus")).overlaps(tab.bounding_box(css(".margin > footer")))
}
