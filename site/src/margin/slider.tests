// The workbench's sliders, under a finger.
import ../playing { open_answered_on_phone, play, will_keep }

import test_tabs { BrowserTab, css }

with test_tabs

// How far along their sliders the Professor's answer for Little Hiccup has the knobs.
const pivot_knob = 0.43
const trip_knob = 0.61

fn open_tamed() -> BrowserTab {
  tab = open_answered_on_phone(0, 390, 844)
  play(tab, 60s)
  tab
}

fn settings(tab: BrowserTab) -> List<Text> { tab.texts(css("output")) }

fn saved_engine(tab: BrowserTab) -> Text? { tab.stored(:local, "cork-engine-rigging-I") }

// While the clock is paused, even an edit that's taken back at once would withdraw the verdict.
fn is_unedited(tab: BrowserTab) -> Bool {
  settings(tab) == ["65 ft", "×1.38"]
    and (tab.value("Opens at"), tab.value("Pivot")) == ("65", "42")
    and will_keep(tab)
    and not tab.is_visible("Put it back")
}

// Puts a finger on a slider, and moves it by each of these steps in turn, without lifting it.
fn stroke(tab: BrowserTab, slider: Str, along: F64, steps: [(F64, F64)]) {
  box = tab.bounding_box(slider)
  tab.finger_down(slider, box.width * along, box.height / 2.0)

  // These are measured from the margin, which stays where it is as its contents scroll.
  (landed, margin) = (tab.bounding_box(slider), tab.bounding_box(css(".margin")))
  var x = landed.x + box.width * along - margin.x, y = landed.y + box.height / 2.0 - margin.y
  for (across, down) in steps {
    x += across
    y += down
    tab.finger_move(css(".margin"), x, y)
  }
}

test "a swipe up or down from a slider scrolls the margin, and a sideways drag moves the pivot" {
  set_time_limit(120s)
  tab = open_tamed()
  saved = saved_engine(tab)
  tab.focus("Ballast on cork")
  for (slider, along, down) in [
    ("Pivot", 0.8, 80.0),
    ("Opens at", 0.2, -80.0),
    ("Pivot", pivot_knob, 80.0),
    ("Opens at", trip_knob, -80.0),
  ] {
    level = tab.bounding_box(slider).y
    stroke(tab, slider, along, [(0.0, down)])
    expect is_unedited(tab)
    tab.finger_up()
    expect (tab.bounding_box(slider).y - level) / down > 0.5
    expect is_unedited(tab) and saved_engine(tab) == saved
  }

  stroke(tab, "Pivot", pivot_knob, [(200.0, 0.0)])
  expect settings(tab) == ["65 ft", "×0.54"] and saved_engine(tab) != saved
}
