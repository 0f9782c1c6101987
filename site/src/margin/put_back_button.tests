// The "Put it back" button, as a player finds it.
import ../playing {
  advice_on, breath_figures, finding, is_stamped, ledger, open_answered, open_doomed_volcano,
  open_inspected, play, rig_beams, rigging, settings, tamed_numerals, will_keep,
}
import ../rules/samples { bound_to_launch }

import test_tabs { BrowserTab, becomes_true, css, open_tab, wait }

with test_tabs

const button = "Put it back"

fn is_offered(tab: BrowserTab) -> Bool { tab.is_visible(button) }

fn leverage(tab: BrowserTab) -> Text { settings(tab)[1] }

test "it undoes some meddling, and the gas goes on as if there had been none" {
  set_time_limit(120s)
  (tab, untouched) = (open_answered(0), open_answered(0))
  play(tab, 48s)
  expect not is_stamped(tab) and not is_offered(tab)
  play(tab, 12s)
  expect is_stamped(tab) and will_keep(tab) and not is_offered(tab)
  before = ledger(tab)
  tab.type("Pivot", "50")
  tab.type("Counterweight", "nothing")
  expect leverage(tab) == "×1.00" and not will_keep(tab) and is_offered(tab)

  tab.click(button)
  expect leverage(tab) == "×1.38" and tab.value("Counterweight") == "anvil"
  expect will_keep(tab) and not is_offered(tab) and ledger(tab) == before
  play(tab, 60s)
  play(untouched, 120s)
  expect ledger(tab) == ledger(untouched)
}

test "one press mends all four of Her Immensity's beams, and a reload keeps just the engine" {
  set_time_limit(120s)
  answer: List<Text> = [
    "chain at 70, 34, whale",
    "rubber at 70, 38, elephant",
    "bell_rope at 70, 30, bell",
    "hawser at 70, 28, piano",
    "nothing",
  ]

  tab = open_answered(5)
  play(tab, 70s)
  tab.click("Beam A")
  tab.type("Counterweight", "elephant")
  tab.type("Rope", "hawser")
  tab.type("Ballast on cork", "anvil")
  tab.click("Beam D")
  tab.type("Opens at", "50")
  expect rigging(tab) == [
    "hawser at 70, 34, elephant",
    "rubber at 70, 38, whale",
    "bell_rope at 70, 30, bell",
    "chain at 50, 28, piano",
    "anvil",
  ]

  tab.click(button)
  expect rigging(tab) == answer
  expect tab.texts(css(".stored:not(.in-use) text:not(.small)")) == ["Anvil"]

  tab.reload()
  tab.click("VI. Her Immensity")
  tab.click("Pause")
  expect rigging(tab) == answer
  play(tab, 5s)
  tab.type("Pivot", "40")
  expect not is_offered(tab)
}

test "the margin gives its verdict while the clock is paused" {
  set_time_limit(120s)
  tab = open_answered(0)
  play(tab, 60s)
  tab.type("Pivot", "40")
  play(tab, 2s)
  expect not will_keep(tab)
  tab.click(button)
  expect leverage(tab) == "×1.38" and will_keep(tab)
}

test "it's the last engine that was said to keep that comes back, and not the first" {
  set_time_limit(120s)
  tab = open_answered(0)
  play(tab, 60s)
  tab.type("Pivot", "40")
  play(tab, 15s)
  expect not will_keep(tab) and is_offered(tab)
  play(tab, 1s)
  expect will_keep(tab) and not is_offered(tab)
  play(tab, 14s)
  tab.type("Pivot", "50")
  tab.click(button)
  expect leverage(tab) == "×1.50"
}

test "an engine that will wheeze is warned of, and doesn't replace the one that will keep" {
  set_time_limit(120s)
  tab = open_answered(5)
  play(tab, 65s)
  tab.click("Beam A")
  tab.type("Counterweight", "elephant")
  play(tab, 10s)
  expect advice_on(tab).contains("won't keep: it will wheeze.")
  expect tab.count(css(".condition.doomed")) == 1
  expect breath_figures(tab)[2] == "5 of 5" and is_offered(tab)
  play(tab, 13s)
  expect tab.is_visible("The mountain breathes")
  play(tab, 1s)
  expect tab.is_visible("The mountain wheezes")

  play(tab, 11s)
  tab.click(button)
  expect rigging(tab)[..2] == ["chain at 70, 34, whale", "rubber at 70, 38, elephant"]
  play(tab, 44s)
  expect not will_keep(tab)
  play(tab, 1s)
  expect will_keep(tab)
}

test "a press in an inspection brings no verdict, and the medal is still won" {
  set_time_limit(120s)
  tab = open_inspected(0)
  play(tab, 10s)
  tab.type("Pivot", "40")
  play(tab, 50s)
  progress = tab.texts(css("#inspection :is(b, dd)"))
  expect progress == ["10 s left", "8, with 3 wanted", "0, with 2 wanted"]
  tab.click(button)
  expect leverage(tab) == "×1.38" and tab.texts(css("#inspection :is(b, dd)")) == progress
  expect not advice_on(tab).contains("keep")
  play(tab, 60s)
  expect finding(tab)[..2]
    == ["The Society's medal!", "8 breaths in the surge and 3 in the lull make a score of 11."]
}

test "it isn't offered in a flight, and puts the rope back for the next cork" {
  set_time_limit(120s)
  tab = open_answered(0)
  play(tab, 60s)
  tab.type("Rope", "nothing")
  expect is_offered(tab)
  tab.click("Run")
  expect becomes_true(60s, () => tab.is_visible("Fetch another cork"))
  expect not is_offered(tab)

  tab.click("Fetch another cork")
  tab.click("Pause")
  tab.click(button)
  expect tab.value("Rope") == "bell_rope" and not will_keep(tab) and not is_stamped(tab)
  play(tab, 48.6s)
  expect not will_keep(tab) and not is_stamped(tab)
  play(tab, 200ms)
  expect will_keep(tab) and is_stamped(tab)
}

test "a press that tames the volcano for a new cork stamps it, and enters it in the register" {
  set_time_limit(120s)
  tab = open_answered(3)
  play(tab, 65s)
  for beam in ["Beam A", "Beam B"] {
    tab.click(beam)
    tab.type("Rope", "nothing")
  }

  tab.click("Run")
  expect becomes_true(60s, () => tab.is_visible("Fetch another cork"))
  tab.click("Fetch another cork")
  tab.click("Pause")
  rig_beams(tab, bound_to_launch().mountain.engine)
  play(tab, 68s)
  tab.store(:local, "cork-engine-records", none)
  expect advice_on(tab).contains("won't keep") and not is_stamped(tab)
  expect tamed_numerals(tab) == []

  tab.click(button)
  expect will_keep(tab) and is_stamped(tab) and tamed_numerals(tab) == ["IV"]
}

test "it isn't offered after a warning" {
  set_time_limit(120s)
  tab = open_doomed_volcano()
  expect becomes_true(70s, () => advice_on(tab).contains("won't keep"))
  tab.type("Pivot", "45")
  expect not is_offered(tab)
}

test "another volcano forgets the engine, and asking for the open one doesn't" {
  set_time_limit(120s)
  tab = open_answered(0)
  play(tab, 60s)
  tab.type("Pivot", "40")
  tab.click("I. Little Hiccup")
  expect is_offered(tab)
  tab.click("II. Mount Grumble")
  expect not is_offered(tab)
  tab.click("I. Little Hiccup")
  expect leverage(tab) == "×1.50" and not is_offered(tab)
}

test "the opening screen doesn't offer it, or hand its engine on to Her Immensity" {
  set_time_limit(120s)
  tab = open_tab("/")
  tab.set_frame_rate(5)
  wait(30s)
  tab.click("Pause")
  tab.drag(css("#fitted-whale"), to: css("#stored-whale"))
  expect tab.count(css("#fitted-whale")) == 0 and not is_offered(tab)
  tab.click("VI. Her Immensity")
  expect not is_offered(tab)
}

test "Tab reaches it, and the focus stays at the workbench when it's pressed" {
  set_time_limit(120s)
  tab = open_answered(2)
  play(tab, 60s)
  tab.type("Pivot", "40")
  tab.press_in("Beam B", "tab")
  expect tab.is_focused(button)
  tab.press(each("enter", "space"))
  expect tab.value("Pivot") == "28" and tab.is_focused("Beam B")
}

test "the focus stays at the workbench if a verdict takes the button away" {
  set_time_limit(120s)
  tab = open_answered(0)
  play(tab, 60s)
  tab.type("Pivot", "40")
  tab.click("Run")
  tab.focus(button)
  wait(16s)
  expect not is_offered(tab) and tab.count(css(".bench :focus")) == 1
}

test "a choice that's made in a list of parts after a press doesn't undo one from before it" {
  set_time_limit(120s)
  tab = open_answered(0)
  play(tab, 60s)
  tab.press_in("Ballast on cork", "down")
  tab.click(button)
  expect rigging(tab) == ["bell_rope at 65, 42, anvil", "nothing"]
  tab.press_in("Ballast on cork", "down")
  expect rigging(tab) == ["bell_rope at 65, 42, nothing", "anvil"]
}

test "nothing else moves as it comes and goes, and it covers nothing, on any screen" {
  set_time_limit(120s)
  tab = open_answered(each(4, 5))
  play(tab, 63s)
  tab.click("Invite the Society")
  others = css(".margin :is(button:not(#put-back), select, input, #inspection)")
  for (width, height) in [(1400, 860), (1280, 720), (667, 375), (390, 800), (320, 568)] {
    tab.resize(width, height)
    tab.focus("Pivot")
    tab.focus(css("[role=tab][aria-selected=true]"))
    before = tab.bounding_boxes(others)
    tab.type("Pivot", "45")
    expect tab.bounding_boxes(others) == before

    (box, row) = (tab.bounding_box(button), tab.bounding_box(css(".bench-top")))
    expect row.y <= box.y and box.y + box.height <= row.y + row.height
    expect box.x + box.width <= row.x + row.width + 0.5
    expect not tab.bounding_boxes(css("[role=tab]")).any(other => other.overlaps(box))
    expect not tab.overflows_horizontally(css(".margin"))

    tab.click(button)
    expect not is_offered(tab) and tab.bounding_boxes(others) == before
  }
}
