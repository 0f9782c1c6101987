// Neither the drawing nor the workbench moves as the figures and the advice change.
import ./playing { open_answered_on_phone, play }

import test_tabs { BrowserTab, css, wait }

with test_tabs

test "on a phone held sideways, the drawing keeps its place and size for 400 seconds" {
  set_time_limit(300s)
  tab = open_answered_on_phone(5, each(760, 780, 795), 360)
  place = tab.bounding_box(css("#drawing"))
  tab.click("Hurry")

  // This step is out of time with the breaths.
  for _ in 0..84 {
    wait(1.6s)
    expect tab.bounding_box(css("#drawing")) == place
  }
}

test "a tag stays where it is under a finger that only moves sideways" {
  set_time_limit(120s)
  tab = open_answered_on_phone(5, 780, 360)
  play(tab, 70s)
  tab.click("Run")
  (tag, figure) = (tab.bounding_box(css("#tag-a")), tab.bounding_box(css("figure")))
  (x, y) = (tag.x + tag.width / 2.0 - figure.x, tag.y + tag.height / 2.0 - figure.y)
  tab.finger_down(css("figure"), x, y)
  wait(750ms)
  tab.finger_move(css("figure"), x + 1.0, y)
  expect tab.texts(css("#tag-a")) == ["A 70 ft"]

  // The finger did have hold of it.
  tab.finger_move(css("figure"), x + 1.0, y + 4.0)
  expect tab.texts(css("#tag-a")) == ["A 60 ft"]
  tab.finger_move(css("figure"), x + 1.0, y)
  tab.finger_up()
  expect tab.texts(css("#tag-a")) == ["A 70 ft"]
}
