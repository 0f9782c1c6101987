import ../playing { open_volcano }

import test_tabs { becomes_true, css }

with test_tabs

test "the ring for ballast doesn't stay in the sky when the cork has gone" {
  tab = open_volcano("V. The Archbishop")
  expect tab.is_visible(css(".vacancy", text: "ballast"))
  expect becomes_true(20s, () => tab.is_visible("Pop."))
  expect not tab.is_visible(css(".vacancy", text: "ballast"))
}
