// The workbench's sliders, under a finger.
import ../playing { open_answered_on_phone, play, settings, will_keep }

import random
import test_tabs { BrowserTab, css }

with test_tabs

// How far along their sliders the Professor's answer for Little Hiccup has the knobs.
const pivot_knob = 0.43
const tag_knob = 0.61

fn open_tamed() -> BrowserTab {
  tab = open_answered_on_phone(0, 390, 844)
  play(tab, 60s)
  tab
}

fn saved_engine(tab: BrowserTab) -> Text? { tab.stored(:local, "cork-engine-rigging-I") }

// While the clock is paused, even an edit that's taken back at once would withdraw the verdict.
fn is_unedited(tab: BrowserTab) -> Bool {
  settings(tab) == ["65 ft", "×1.38"]
    and (tab.value("Opens at"), tab.value("Pivot")) == ("65", "42")
    and will_keep(tab)
    and not tab.is_visible("Put it back")
}

// Puts a finger on a slider, and moves it by each of these steps in turn, without lifting it. It
// stops at the screen's right edge.
fn stroke(tab: BrowserTab, slider: Str, along: F64, steps: [(F64, F64)]) {
  box = tab.bounding_box(slider)
  tab.finger_down(slider, box.width * along, box.height / 2.0)

  // These are measured from the margin, which stays where it is as its contents scroll.
  (landed, margin) = (tab.bounding_box(slider), tab.bounding_box(css(".margin")))
  var x = landed.x + box.width * along - margin.x, y = landed.y + box.height / 2.0 - margin.y
  for (across, down) in steps {
    x = min(x + across, margin.width - 1.0)
    y += down
    tab.finger_move(css(".margin"), x, y)
  }
}

test "a swipe up or down from a slider scrolls the margin, and a sideways drag moves the pivot" {
  set_time_limit(120s)
  tab = open_tamed()
  saved = saved_engine(tab)
  tab.focus("Ballast on cork")
  for (slider, along, down) in [
    ("Pivot", 0.8, 80.0),
    ("Opens at", 0.2, -80.0),
    ("Pivot", pivot_knob, 80.0),
    ("Opens at", tag_knob, -80.0),
  ] {
    level = tab.bounding_box(slider).y
    stroke(tab, slider, along, [(0.0, down)])
    expect is_unedited(tab)
    tab.finger_up()
    expect (tab.bounding_box(slider).y - level) / down > 0.5
    expect is_unedited(tab) and saved_engine(tab) == saved
  }

  stroke(tab, "Pivot", pivot_knob, [(130.0, 0.0)])
  expect settings(tab) == ["65 ft", "×0.54"] and saved_engine(tab) != saved
}

// It finds the controls by Tab, so that it also tries any that are added later.
test "no swipe that's mostly up or down makes an edit, from anywhere on any control" {
  set_time_limit(240s)
  var rng = random.new(each(1, 2))
  tab = open_tamed()
  saved = saved_engine(tab)
  controls = tab.count(css(".bench :is(input, select)"))
  for round in 0..controls * 6 {
    // A swipe may be too short to scroll, be nearly diagonal, or begin with a little hook.
    length = [8.0, 14.0, 40.0, 80.0][rng.below(4)]
    swipe = (length * (rng.float() * 1.8 - 0.9), if rng.below(2) == 0 { length } else { -length })
    hook = (F64(rng.below(25) - 12), 0.0)
    is_hooked = length > 20.0 and rng.below(3) == 0
    steps: List<(F64, F64)> = if is_hooked { [hook, (0.0, swipe.1)] } else { [swipe] }

    tab.focus("Rope")
    for _ in 0..round % controls { tab.press("tab") }
    stroke(tab, css(".bench :is(input, select):focus"), 0.02 + rng.float() * 0.96, steps)
    expect is_unedited(tab)
    if rng.below(4) == 0 { tab.cancel_touch() } else { tab.finger_up() }
    tab.press("escape")
    expect is_unedited(tab) and saved_engine(tab) == saved
  }
}

test "a second finger that lands on a slider while the first is scrolling makes no edit" {
  set_time_limit(120s)
  tab = open_tamed()
  tab.focus("Ballast on cork")
  stroke(tab, css("label[for=pivot]"), 0.5, [(0.0, -40.0)])
  tab.finger_down("Pivot", 5.0, 5.0, finger: 2)
  tab.finger_up(finger: 2)
  tab.finger_up()
  expect is_unedited(tab)
}

test "the wheel makes no edit, even over a slider that has the focus" {
  set_time_limit(120s)
  tab = open_tamed()
  for slider in ["Opens at", "Pivot"] {
    tab.focus(slider)
    for down in [60.0, -60.0] { tab.scroll_by(slider, 0.0, down) }
    expect is_unedited(tab)
  }
}

test "after a swipe, the keyboard and the mouse still set a slider" {
  set_time_limit(120s)
  tab = open_answered_on_phone(0, 390, 844)
  tab.focus("Ballast on cork")
  stroke(tab, "Pivot", pivot_knob, [(0.0, each(-80.0, -8.0))])
  if each(false, true) { tab.cancel_touch() } else { tab.finger_up() }

  tab.press_in("Pivot", "right")
  expect tab.value("Pivot") == "43"
  box = tab.bounding_box("Pivot")
  tab.point_at("Pivot", 1.0, box.height / 2.0)
  tab.pointer_down()
  expect tab.value("Pivot") == "25"
  tab.point_at("Pivot", box.width - 1.0, box.height * 4.0)
  expect tab.value("Pivot") == "65"
}

test "after a swipe, a tap still sets a slider, even if it wobbles" {
  set_time_limit(120s)
  tab = open_answered_on_phone(0, 390, 844)
  tab.focus("Ballast on cork")
  stroke(tab, "Pivot", 0.8, [(0.0, -80.0)])
  tab.finger_up()
  tab.tap("Pivot")
  expect settings(tab) == ["65 ft", "×1.22"]
  stroke(tab, "Opens at", 0.02, [(1.0, 3.0)])
  tab.finger_up()
  expect settings(tab) == ["25 ft", "×1.22"]
}

test "a drag that comes back to the old setting leaves it there, wherever it landed" {
  set_time_limit(120s)
  tab = open_answered_on_phone(0, 390, 844)
  tab.focus("Ballast on cork")
  width = tab.bounding_box("Opens at").width
  stroke(tab, "Opens at", tag_knob + 17.0 / width, [(-17.0, 0.0)])
  tab.finger_up()
  expect settings(tab) == ["65 ft", "×1.38"]
}
