import ../playing { open_volcano, rig }

import test_tabs { css, wait }

with test_tabs

test "each breath of a taming gets its remark, once" {
  tab = open_volcano("II. Mount Grumble")
  rig(tab, "chain", tag: 65, pivot: 30, weight: "elephant")
  tab.click("Hurry")
  wait(25s)
  expect tab.texts(css(".remarks li")) == [
    "I believe this is what is meant by Engineering.",
    "The livestock appear to enjoy the motion.",
    "A respectable breath, for a hill.",
    "A larger mountain, but I have brought a larger pencil.",
  ]
}

test "each misfortune gets its remark, once" {
  tab = open_volcano()
  wait(30s)
  expect tab.texts(css(".remarks li")) == ["Oh.", "Tea spilt.", "Cork fits. Back by lunch."]
}
