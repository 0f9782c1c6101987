import ./playing { breath_figures, ledger, open_volcano, rig, settings, store_tamings, will_keep }
import ./rules/volcanoes { volcanoes }

import test_tabs { becomes_true, css, open_tab, wait }

test "an unvented mountain keeps all its gas, and the pressure climbs" with test_tabs {
  tab = open_volcano()
  expect tab.texts(css("#pressure")) == ["46 tons"]
  wait(10s)
  figures = tab.texts(css("figcaption b"))
  expect figures[0] == figures[1] and figures[2] == "0"

  // That is 56.4 tons to float the cork, and about one more to keep it moving against friction.
  expect tab.texts(css("#pressure")) == ["57 tons"]
}

test "the page opens on a working engine, which earns the visitor nothing" with test_tabs {
  tab = open_tab("/")
  tab.set_frame_rate(4)
  expect becomes_true(3s, () => tab.count(css(".ring")) == 4)
  tab.click("Hurry")
  wait(15s)
  expect tab.count(css("nav .tamed, #stamp")) == 0
  tab.click("Begin with Little Hiccup")
  expect tab.texts(css("h2")) == ["I. Little Hiccup"]
  expect tab.texts(css("[aria-pressed=true]")) == ["Run"]
}

test "README.md's first game tames Little Hiccup, however late in its ten seconds it's paused"
    with test_tabs {
  set_time_limit(120s)
  tab = open_tab("/")
  tab.set_frame_rate(5)
  tab.click("Begin with Little Hiccup")
  wait(each(0s, 2s, 6s, 10s))
  tab.click("Pause")
  rig(tab, "bell_rope", tag: 65, pivot: 42, weight: "anvil")
  expect settings(tab) == ["65 ft", "×1.38"]
  tab.click("Run")
  wait(1m)
  expect breath_figures(tab)[2] == "3 of 3" and will_keep(tab) and tab.is_visible("TAMED")
  tab.click("On to Mount Grumble")
}

test "the opening screen offers the first untamed volcano, or else the first of all"
    with test_tabs {
  tab = open_tab("/")
  store_tamings(tab, ["Little Hiccup", "Mount Grumble", "Old Unfaithful"])
  expect tab.is_visible("Begin with The Two Aunts")
  store_tamings(tab, volcanoes.map(volcano => volcano.name))
  tab.click("Begin with Little Hiccup")
  expect tab.texts(css("h2")) == ["I. Little Hiccup"]
  expect tab.texts(css(".bench + .society"))
    == ["The Society only calls on a mountain that's breathing."]
}

// It finds the controls by Tab, so that it also tries any that are added later.
test "no button below the list of volcanoes turns the gas back, or swaps it" with test_tabs {
  set_time_limit(120s)
  tab = open_volcano()
  wait(3s)
  tab.press_in("VI. Her Immensity", "tab")
  var pressed = List<Text>()
  while tab.count(css(".margin > :not(nav) :focus, .margin > :focus")) == 1 {
    if tab.count(css("button:focus")) == 1 {
      pressed.push(tab.name_of(css("button:focus")))
      entered = ledger(tab)[0]
      tab.press("enter")
      tab.press("escape")
      expect ledger(tab)[0] == entered
      wait(400ms)
    }

    tab.press("tab")
  }

  expect ["Beam A", "Pause", "Register"].all(button => pressed.has(button))
}

test "on a phone it fits, and the drawing stays in view while a control is used" with test_tabs {
  tab = open_volcano("VI. Her Immensity")
  tab.resize(390, 760)
  tab.click("Beam D")
  tab.type("Ballast on cork", "anvil")
  expect not tab.overflows_horizontally(css("html"))
    and not tab.overflows_horizontally(css(".margin"))
  drawing = tab.bounding_box(css("#drawing"))
  expect drawing.y >= 0.0 and drawing.width > 370.0
}

test "random clicking and typing breaks nothing" with test_tabs {
  set_time_limit(120s)
  open_volcano("VI. Her Immensity").run_random_steps(40)
}
