import ../playing { open_volcano, title }
import ../rules/volcanoes { volcanoes }

import test_tabs { becomes_true, css }

with test_tabs

test "the ring for ballast doesn't stay in the sky when the cork has gone" {
  tab = open_volcano("V. The Archbishop")
  expect tab.is_visible(css(".vacancy", text: "ballast"))
  expect becomes_true(20s, () => tab.is_visible("Pop."))
  expect not tab.is_visible(css(".vacancy", text: "ballast"))
}

test "on every volcano, the rings mark just the empty places that would take a part" {
  set_time_limit(120s)
  volcano = volcanoes[each(0..volcanoes.size)]
  tab = open_volcano(title(volcano))
  tab.type("Counterweight", "anvil")
  empty = "rope " + "rope weight ".repeat(volcano.nature.vents.size - 1) + "ballast"
  expect tab.texts(css(".vacancy")).join(" ") == empty

  tab.click("Hurry")
  expect becomes_true(20s, () => tab.is_visible("Pop."))
  expect tab.count(css(".vacancy")) == 0
  tab.click("Fetch another cork")
  expect tab.texts(css(".vacancy")).join(" ") == empty
}
