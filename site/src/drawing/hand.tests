import ../playing { ledger, level_of, open_volcano, title }
import ../rules/volcanoes { volcanoes }

import test_tabs { BrowserTab, becomes_true, css, open_tab, wait }

with test_tabs

// These are places in the drawing of the Two Aunts, before anything has moved.
const stored_hawser = Point(-284.0, 1000.0)
const stored_piano = Point(142.0, 1000.0)
const hook_a = Point(590.0, 350.0)
const hook_b = Point(-590.0, 350.0)

fn open_paused() -> BrowserTab {
  tab = open_volcano("III. The Two Aunts")
  tab.click("Pause")
  tab
}

fn carry(tab: BrowserTab, from: Point, to: Point) {
  tab.point_at(css("#drawing"), from.x, from.y)
  tab.pointer_down()
  tab.point_at(css("#drawing"), to.x, to.y)
}

fn drag(tab: BrowserTab, from: Point, to: Point) {
  carry(tab, from, to)
  tab.pointer_up()
}

test "a weight is hung, moved to another beam and pulled off, and the gas stays as it was" {
  tab = open_paused()
  before = ledger(tab)
  drag(tab, stored_piano, hook_a)
  expect tab.count(css("#rig-a #fitted-piano")) == 1
  drag(tab, hook_a, hook_b)
  expect tab.count(css("#rig-b #fitted-piano")) == 1 and tab.value("Counterweight") == "piano"
  drag(tab, hook_b, Point(900.0, 500.0))
  expect tab.count(css("#fitted-piano")) == 0 and ledger(tab) == before
}

test "a rope won't go where a weight belongs, but a click ties it on" {
  tab = open_paused()
  drag(tab, stored_hawser, hook_a)
  expect tab.count(css("#fitted-hawser")) == 0
  drag(tab, stored_hawser, stored_hawser)
  expect tab.count(css("#rig-a #fitted-hawser")) == 1
}

test "a click fills the first empty place that suits a weight, or else takes over the first" {
  tab = open_volcano("II. Mount Grumble")
  tab.click("Pause")
  tab.click(css("#stored-anvil"))
  expect tab.count(css("#rig-a #fitted-anvil")) == 1
  tab.click(css("#stored-piano"))
  expect tab.count(css("#rig-a #fitted-anvil, #cork #fitted-piano")) == 2
  tab.click(css("#stored-whale"))
  expect tab.count(css("#rig-a #fitted-whale, #cork #fitted-piano")) == 2
  expect tab.count(css("#fitted-anvil")) == 0 and tab.count(css("#stored-anvil:not(.in-use)")) == 1
  expect tab.texts(css("[role=tabpanel] option[value=piano]")) == ["Piano, 6 tons (on the cork)"]
}

test "a pivot follows the pointer on either side of the mountain, as far as its slot goes" {
  tab = open_paused()
  drag(tab, Point(410.0, 325.0), Point(350.0, 325.0))
  expect tab.value("Pivot") == "40"
  drag(tab, Point(-410.0, 325.0), Point(100.0, 325.0))
  expect tab.value("Pivot") == "25"
}

test "a tag moves in steps of five feet" {
  tab = open_paused()
  drag(tab, Point(370.0, 68.0), Point(370.0, 99.0))
  expect tab.texts(css(".tag")) == ["A 80 ft", "B 60 ft"]
}

test "no kind of drag loses the pressure that has built up" {
  tab = open_volcano("III. The Two Aunts")
  at_first = ledger(tab)
  wait(5s)
  tab.click("Pause")
  before = (ledger(tab), tab.texts(css("#pressure")), level_of(tab, "#cork"))
  expect before.0[1] > at_first[1] + 10_000

  drag(tab, stored_piano, hook_a)
  drag(tab, stored_hawser, stored_hawser)
  drag(tab, Point(410.0, 325.0), Point(350.0, 325.0))
  drag(tab, Point(262.0, 68.0), Point(262.0, 99.0))
  expect ["Rope", "Opens at", "Pivot", "Counterweight"].map(control => tab.value(control))
    == ["hawser", "60", "40", "piano"]
  expect (ledger(tab), tab.texts(css("#pressure")), level_of(tab, "#cork")) == before
}

test "Escape leaves a carried part where it was" {
  tab = open_paused()
  drag(tab, stored_piano, hook_a)
  carry(tab, hook_a, hook_b)
  expect tab.count(css("#carried")) == 1
  tab.press("escape")
  tab.pointer_up()
  expect tab.count(css("#rig-a #fitted-piano")) == 1 and tab.count(css("#carried")) == 0
}

test "turning the page lets go of what's held" {
  tab = open_paused()
  carry(tab, stored_piano, hook_a)
  tab.press_in("II. Mount Grumble", "enter")
  wait(100ms)
  tab.pointer_up()
  expect tab.value("Counterweight") == "nothing"
}

test "leaving the opening screen for the volcano that it shows lets go of what's held" {
  tab = open_tab("/")
  tab.click("Pause")
  carry(tab, Point(262.0, 83.0), Point(262.0, 98.0))
  tab.press_in("VI. Her Immensity", "enter")
  wait(100ms)
  tab.point_at(css("#drawing"), 262.0, 113.0)
  tab.pointer_up()
  expect tab.value("Opens at") == "80"
}

test "a launch lets go of what's held, and offers the keyboard another cork" {
  set_time_limit(120s)
  tab = open_paused()
  carry(tab, stored_piano, hook_a)
  tab.press_in("Hurry", "enter")
  expect becomes_true(10s, () => tab.is_visible("Pop."))
  expect tab.count(css("#carried")) == 0 and tab.is_focused("Fetch another cork")
  tab.press("enter")
  tab.pointer_up()
  expect tab.value("Counterweight") == "nothing"
}

test "no kind of drag outlasts the opening screen, whichever volcano is opened" {
  set_time_limit(120s)
  volcano = volcanoes[each(0..volcanoes.size)]
  (tag, pivot, anvil) = (Point(262.0, 83.0), Point(326.0, 325.0), Point(0.0, 1000.0))
  tab = open_tab("/")
  tab.set_frame_rate(5)
  for handle in [tag, pivot, anvil] {
    tab.click("Pause")
    carry(tab, handle, Point(0.0, 200.0))
    tab.press_in(title(volcano), "enter")
    wait(100ms)
    tab.point_at(css("#drawing"), 0.0, 330.0)
    tab.pointer_up()
    expect ["Opens at", "Pivot", "Ballast on cork"].map(control => tab.value(control))
      == ["80", "55", "nothing"]
    tab.reload()
  }
}

test "a second finger doesn't take over a drag, and an interrupted touch drops nothing" {
  tab = open_paused()
  tab.finger_down(css("#drawing"), stored_piano.x, stored_piano.y)
  tab.finger_move(css("#drawing"), hook_a.x, hook_a.y)
  tab.finger_down(css("#drawing"), stored_hawser.x, stored_hawser.y, finger: 2)
  tab.finger_up(finger: 2)
  expect tab.count(css("#carried")) == 1
  tab.cancel_touch()
  expect tab.count(css("#carried, .in-use")) == 0
}

test "a tag can be dragged while a smoke ring is passing it" {
  tab = open_tab("/")
  tab.set_frame_rate(5)
  wait(3s)
  tab.click("Pause")
  expect tab.bounding_box(css("#smoke-c .ring")).overlaps(tab.bounding_box(css("#tag-c")))
  drag(tab, Point(478.0, 80.0), Point(478.0, 110.0))
  expect tab.texts(css("#tag-c")) == ["C 50 ft"]
}

// This fails the test if anything else is in the way.
fn point_at_middle(tab: BrowserTab, selector: Str) {
  box = tab.bounding_box(css(selector))
  tab.point_at(css(selector), box.width / 2.0, box.height / 2.0)
}

test "nothing comes between the pointer and a tag, a pivot or a weight, through a whole breath" {
  set_time_limit(300s)
  tab = open_tab("/")
  tab.set_frame_rate(5)
  for _ in 0..22 {
    wait(400ms)
    weights = ["#fitted-piano", "#fitted-bell", "#fitted-elephant", "#fitted-whale"]
    for handle in weights { expect point_at_middle(tab, handle) succeeds }
    for beam in Beam.all {
      expect point_at_middle(tab, "#tag-{beam.name}") succeeds
      expect point_at_middle(tab, "#rig-{beam.name} .carriage") succeeds
    }
  }
}
