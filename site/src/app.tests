import test_tabs { css, open_tab, wait }

test "an unvented mountain keeps all its gas, and the pressure climbs" with test_tabs {
  tab = open_tab("/")
  expect tab.texts(css("#pressure")) == ["46 tons"]
  wait(10s)
  figures = tab.texts(css("figcaption b"))
  expect figures[0] == figures[1] and figures[2] == "0"

  // That is 56.4 tons to float the cork, and about one more to keep it moving against friction.
  expect tab.texts(css("#pressure")) == ["57 tons"]
}
