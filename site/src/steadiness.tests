// Neither the drawing nor the workbench moves as the figures and the advice change.
import ./playing { advice_on, open_answered, open_answered_on_phone, open_inspected, play }

import test_tabs { BoundingBox, BrowserTab, css, wait }

with test_tabs

test "on a phone held sideways, the drawing keeps its place and size for 400 seconds" {
  set_time_limit(300s)
  tab = open_answered_on_phone(5, each(760, 780, 795), 360)
  place = tab.bounding_box(css("#drawing"))
  tab.click("Hurry")

  // This step is out of time with the breaths.
  for _ in 0..84 {
    wait(1.6s)
    expect tab.bounding_box(css("#drawing")) == place
  }
}

test "a tag stays where it is under a finger that only moves sideways" {
  set_time_limit(120s)
  tab = open_answered_on_phone(5, 780, 360)
  play(tab, 70s)
  tab.click("Run")
  (tag, figure) = (tab.bounding_box(css("#tag-a")), tab.bounding_box(css("figure")))
  (x, y) = (tag.x + tag.width / 2.0 - figure.x, tag.y + tag.height / 2.0 - figure.y)
  tab.finger_down(css("figure"), x, y)
  wait(750ms)
  tab.finger_move(css("figure"), x + 1.0, y)
  expect tab.texts(css("#tag-a")) == ["A 70 ft"]

  // The finger did have hold of it.
  tab.finger_move(css("figure"), x + 1.0, y + 4.0)
  expect tab.texts(css("#tag-a")) == ["A 60 ft"]
  tab.finger_move(css("figure"), x + 1.0, y)
  tab.finger_up()
  expect tab.texts(css("#tag-a")) == ["A 70 ft"]
}

const upright_screens: List<(Int, Int)> =
  [320, 335, 344, 360, 375, 390, 412, 600, 820].map(width => (width, 900))

const sideways_screens: List<(Int, Int)> =
  [480, 568, 620, 667, 740, 780, 812, 844, 880, 915].map(width => (width, 360))

const screens: List<(Int, Int)> =
  upright_screens + sideways_screens + [(860, 600), (940, 790), (1280, 720), (1400, 860)]

// It's all inside the other, so none of it is cut off or lies over something else.
fn is_within(box: BoundingBox, other: BoundingBox) -> Bool {
  other.x - 0.5 <= box.x
    and box.x + box.width <= other.x + other.width + 0.5
    and other.y - 0.5 <= box.y
    and box.y + box.height <= other.y + other.height + 0.5
}

// Where the drawing and the workbench are on each screen, as if the margin hadn't been scrolled.
fn layouts(tab: BrowserTab) -> List<(Int, BoundingBox, F64)> {
  screens.map(((width, height)) => {
    tab.resize(width, height)
    [figure, drawing, margin, title, advice, tally, bench, ..] = tab.bounding_boxes(
      css("figure, #drawing, .margin, h1, #advice .room > span, .condition dl, .bench")
    ) else panic("they're all on the page")
    expect tab.bounding_boxes(css("figcaption b")).count(number => is_within(number, figure)) == 3
    expect advice.y + advice.height <= tally.y
    (width, drawing, (margin.y + bench.y - title.y).round())
  })
}

fn set_all(tab: BrowserTab, control: Str, setting: Str) {
  for beam in tab.texts(css("[role=tab]")) {
    tab.click(beam)
    tab.type(control, setting)
  }
}

test "on no screen does a figure or the advice move the drawing or the workbench" {
  set_time_limit(1200s)
  tab = open_answered(5)
  at_first = layouts(tab)
  play(tab, 65s)
  expect layouts(tab) == at_first

  // These bring longer figures, a jam, and the longest advice.
  for (control, setting, time, words) in [
    ("Pivot", "50", 40s, "hang a weight to close it more slowly"),
    ("Opens at", "50", 300s, "too low"),
    ("Pivot", "25", 8s, "too low"),
    ("Opens at", "90", 0s, "Vented too eagerly"),
  ] {
    set_all(tab, control, setting)
    play(tab, time)
    expect advice_on(tab).contains(words)
    expect layouts(tab) == at_first
  }
}

// If it shrank, a margin that's scrolled to its foot would slide down, and the workbench with it.
test "the Society's countdown keeps its height on every screen" {
  set_time_limit(300s)
  tab = open_inspected(0)
  var at_first: List<F64>? = none
  for time in [0s, 1s, 9s, 45s, 5s, 5s, 5s, 45s] {
    play(tab, time)
    heights = screens.map(((width, height)) => {
      tab.resize(width, height)
      tab.bounding_box(css("#inspection")).height.round()
    })

    if at_first is some(earlier) { expect heights == earlier } else { at_first = heights }
  }
}
