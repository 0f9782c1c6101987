import ../playing { open_answered, open_volcano, title }
import ../rules/volcanoes { volcanoes }

import test_tabs { BrowserTab, becomes_true, css, wait }

with test_tabs

const style_sheet: [u8] = embed "../../drawing.css"

// A page test can't see a style, so this looks up the drawing's class in the style sheet.
fn rock_color(tab: BrowserTab) -> Text? {
  name = try tab.attribute(css("#drawing"), "class")
  rules = style_sheet.utf8_lossy()
  (try rules.cut_text(".{name} \{ --rock: ").1).cut(';').0
}

test "no two mountains have the same color, or the same landmark" {
  set_time_limit(120s)
  tab = open_volcano()
  tab.click("Pause")
  var colors = Set<Text>(), landmarks = Set<Text>()
  for volcano in volcanoes {
    tab.click(title(volcano))
    colors.add(rock_color(tab) else panic("the style sheet has no color for it"))
    landmarks.add("{tab.count(css("#landmark *"))} {tab.bounding_box(css("#landmark")).height}")
  }

  expect colors.size == 6 and landmarks.size == 6
}

fn is_clear_of(tab: BrowserTab, selector: Str) -> Bool {
  landmark = tab.bounding_box(css("#landmark"))
  not tab.bounding_boxes(css(selector)).any(box => box.overlaps(landmark))
}

test "a landmark is clear of the apparatus and the smoke, in a surge and in a launch" {
  set_time_limit(120s)
  tab = open_answered(each(0..volcanoes.size))
  moving = ".smoke, .lid, .rocker, .handle, .cork, #inspectors"
  tab.click("Hurry")
  wait(21s)
  tab.click("Invite the Society")
  for _ in 0..20 {
    wait(400ms)
    expect is_clear_of(tab, moving)
  }

  for beam in tab.texts(css("[role=tab]")) {
    tab.click(beam)
    tab.type("Rope", "nothing")
  }

  expect becomes_true(20s, () => tab.is_visible("Pop."))
  expect is_clear_of(tab, ".smoke")
}
