import test_tabs { css }
import ../playing { open_volcano }

test "the stores show the parts supplied, and which are in use" with test_tabs {
  tab = open_volcano()
  expect tab.texts(css(".stored text")) == ["Bell rope", "stretches 18 ft", "Anvil", "3 tons"]
  tab.type("Counterweight", "anvil")
  expect tab.texts(css(".in-use text")) == ["Anvil", "3 tons"]
}
