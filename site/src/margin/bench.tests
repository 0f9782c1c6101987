import test_tabs { BrowserTab, css, wait }
import ../playing { ledger, open_volcano, settings }

import random

with test_tabs

test "no control changes the gas or the pressure, and nor does the open volcano's own button" {
  tab = open_volcano()
  wait(8s)
  tab.click("Pause")
  before = (ledger(tab), tab.texts(css("#pressure")))
  tab.type("Rope", "bell_rope")
  tab.type("Opens at", "25")
  tab.type("Pivot", "40")
  tab.type("Ballast on cork", "anvil")
  tab.click("I. Little Hiccup")
  wait(2s)
  expect settings(tab) == ["25 ft", "×1.50"]
  expect (ledger(tab), tab.texts(css("#pressure"))) == before

  tab.click("Run")
  wait(2s)
  gas = ledger(tab)
  expect gas[2] > 0 and gas[0] == gas[1] + gas[2]
}

test "taking a rope for one beam leaves the other without it" {
  tab = open_volcano("III. The Two Aunts")
  tab.type("Rope", "hawser")
  tab.type("Pivot", "25")
  tab.click("Beam B")
  expect tab.value("Pivot") == "55"
  expect tab.texts(css("option"))[1] == "Hawser, stretches 13 ft (on A)"
  tab.type("Rope", "hawser")
  tab.click("Beam A")
  expect (tab.value("Rope"), tab.value("Pivot")) == ("nothing", "25")
}

test "a smaller volcano opens on a beam that it has" {
  tab = open_volcano("VI. Her Immensity")
  tab.click("Beam D")
  tab.type("Counterweight", "whale")
  tab.click("I. Little Hiccup")
  expect tab.texts(css("[role=tab][aria-selected=true]")) == ["Beam A"]
  expect tab.value("Counterweight") == "nothing"
}

test "arrowing past a rope that's on another beam leaves it there" {
  tab = open_volcano("III. The Two Aunts")
  tab.type("Rope", "hawser")
  tab.click("Beam B")
  tab.press_in("Rope", "down")
  tab.press("down")
  expect tab.value("Rope") == "bell_rope"
  expect tab.count(css("#rig-a #fitted-hawser")) == 1
}

fn draws(tab: BrowserTab, part: Part, place: Place) -> Bool {
  selector = match place {
    :stores => "#stored-{part.name}:not(.in-use)"
    :cork_top => "#cork #fitted-{part.name}"
    :inner_end(beam) | :outer_end(beam) => "#rig-{beam.name} #fitted-{part.name}"
  }

  tab.count(css(selector)) == 1
}

test "only the option where the arrow keys stop counts" {
  set_time_limit(120s)
  var rng = random.new(each(1, 2, 3))
  tab = open_volcano("VI. Her Immensity")
  tab.click("Pause")
  var wanted = Engine(4, Part.all)
  for _ in 0..20 {
    beam = Beam.all[rng.below(4)]
    (label, place) = [
      ("Rope", Place.inner_end(beam)),
      ("Counterweight", Place.outer_end(beam)),
      ("Ballast on cork", Place.cork_top),
    ][rng.below(3)]

    tab.click("Beam {beam.letter}")
    tab.focus(label)
    for _ in 0..=rng.below(7) {
      tab.press(if rng.below(3) == 0 { "up" } else { "down" })
    }

    expect tab.is_focused(label)
    expect tab.texts(css("[role=tab][aria-selected=true]")) == ["Beam {beam.letter}"]

    if Part.from_name(tab.value(label)) is some(chosen) {
      wanted.apply(:move(chosen, place))
    } else if wanted.part_at(place) is some(removed) {
      wanted.apply(:move(removed, :stores))
    }

    for part, home in wanted.places { expect draws(tab, part, home) }
  }
}
