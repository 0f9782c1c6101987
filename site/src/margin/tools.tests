import ../playing { open_volcano }

import test_tabs { css, wait }

with test_tabs

test "on a small phone, the register opens at its first volcano" {
  tab = open_volcano()
  tab.resize(360, 640)
  tab.click("Register")
  wait(1s)
  expect tab.bounding_box(css("dialog tbody tr:first-child")).y >= 0.0
}

test "in a short window, Tab doesn't leave the ballast's list under the pace buttons" {
  tab = open_volcano("VI. Her Immensity")
  tab.resize(1280, 535)
  tab.press_in("Counterweight", "tab")
  expect tab.is_focused("Ballast on cork")
  expect not tab.bounding_box(css(":focus")).overlaps(tab.bounding_box(css(".margin > footer")))
}

test "every loose sheet opens at its title, on any screen, and the keyboard can close it" {
  set_time_limit(120s)
  tab = open_volcano("VI. Her Immensity")
  for (width, height) in [(320, 568), (360, 640), (568, 320), (667, 375), (1280, 800)] {
    tab.resize(width, height)
    for tool in ["Register", "Ask the Professor"] {
      tab.press_in(tool, "enter")
      wait(1s)
      expect tab.bounding_box(css("dialog h2")).y > tab.bounding_box(css("dialog")).y >= 0.0
      tab.press_in("Close", "enter")
      expect tab.is_focused(tool)
    }
  }
}

test "every control that Tab reaches is in plain view, however short the window is" {
  set_time_limit(120s)
  tab = open_volcano("VI. Her Immensity")
  tab.click("Pause")
  (width, shortest) = each((1280, 400), (390, 660))
  for height in shortest..shortest + 180 by 30 {
    tab.resize(width, height)
    tab.focus("VI. Her Immensity")
    while not tab.is_focused("Ballast on cork") {
      tab.press("tab")
      if tab.count(css("[role=tabpanel]:focus")) > 0 { continue }
      control = tab.bounding_box(css(":focus"))
      expect control.y >= tab.bounding_box(css(".margin")).y
      expect control.y + control.height <= tab.bounding_box(css(".margin > footer")).y
    }
  }
}
