import ../playing { ledger, level_of, open_volcano, rig }
import ../rules/parts { Beam }
import ./layout { page_width }

import test_tabs { BoundingBox, BrowserTab, becomes_true, css, open_tab, wait }

// Where the browser has really put something, in the drawing's own units.
fn as_drawn(tab: BrowserTab, selector: Str) -> BoundingBox {
  (drawing, box) = (tab.bounding_box(css("#drawing")), tab.bounding_box(css(selector)))
  scale = page_width / drawing.width
  BoundingBox {
    x: (box.x - drawing.x) * scale - page_width / 2.0,
    y: (box.y - drawing.y) * scale,
    width: box.width * scale,
    height: box.height * scale,
  }
}

fn middle(box: BoundingBox) -> Point { Point(box.x + box.width / 2.0, box.y + box.height / 2.0) }

fn opacity_of(tab: BrowserTab, selector: Str) -> F64 {
  written = tab.attribute(css(selector), "opacity") else return 1.0
  written.to_float() else panic("it isn't a number")
}

test "whenever the account shows gas leaving, there's smoke at the open vent" with test_tabs {
  tab = open_volcano("III. The Two Aunts")
  tab.click("Beam B")
  rig(tab, "bell_rope", tag: 45, pivot: 30, weight: "bell")
  var escaped = 0
  for _ in 0..60 {
    wait(400ms)
    if ledger(tab)[2] > escaped { expect tab.count(css("#smoke-b .smoke")) > 0 }
    escaped = ledger(tab)[2]
    if escaped == 0 { expect tab.count(css(".smoke")) == 0 }
    expect tab.count(css("#smoke-a .smoke, #smoke-crater .smoke")) == 0
  }

  expect escaped > 0
  expect tab.attribute(css("#smoke-b"), "transform") == "translate(-646 776)"
}

test "a mountain that breathes blows rings, and one that pants doesn't" with test_tabs {
  set_time_limit(120s)
  (pivot, blows_rings) = each((42, true), (52, false))
  tab = open_volcano()
  rig(tab, "bell_rope", tag: 65, pivot: pivot, weight: "anvil")
  wait(30s)
  expect becomes_true(15s, () => tab.count(css(".ring")) > 0) == blows_rings
}

test "each vent's jet comes from under its own lid, and from no other" with test_tabs {
  set_time_limit(120s)
  beam = Beam.all[each(0..4)]
  tab = open_volcano("VI. Her Immensity")
  tab.click("Beam {beam.letter}")
  lid = as_drawn(tab, "#rig-{beam.name} .lid")
  rig(tab, "bell_rope", tag: 25, pivot: 45, weight: "bell")
  selector = "#smoke-{beam.name} .jet"
  expect becomes_true(10s, () => ledger(tab)[2] > 0)

  jet = as_drawn(tab, selector)
  expect middle(jet).distance_to(Point(middle(lid).x, lid.y + lid.height)) < 12.0
  expect jet.width > 30.0 and jet.height > 12.0 and opacity_of(tab, selector) == 1.0
  wait(1s)
  expect tab.count(css(".smoke")) == tab.count(css("#smoke-{beam.name} .smoke")) > 1
}

test "the crater's jet comes from the throat that the cork has left" with test_tabs {
  set_time_limit(120s)
  tab = open_volcano("V. The Archbishop")
  expect becomes_true(20s, () => ledger(tab)[2] > 0)
  (jet, rock) = (as_drawn(tab, "#smoke-crater .jet"), as_drawn(tab, ".rock"))
  expect middle(jet).distance_to(Point(middle(rock).x, rock.y)) < 25.0
  expect jet.width > 170.0 and jet.height > 60.0 and opacity_of(tab, "#smoke-crater .jet") == 1.0
}

test "a puff or a ring rises in plain sight for four seconds, and only then fades" with test_tabs {
  set_time_limit(120s)
  selector = each("#smoke-a .smoke:first-of-type:not(.jet)", "#smoke-a .ring")
  tab = open_volcano()
  rig(tab, "bell_rope", tag: 65, pivot: 42, weight: "anvil")
  var last = middle(as_drawn(tab, "#rig-a .lid")) + Point(0.0, 20.0)
  expect becomes_true(45s, () => tab.count(css(selector)) == 1)
  for least_opacity in [0.99, 0.9, 0.75, 0.5, 0.25] {
    cloud = as_drawn(tab, selector)
    expect opacity_of(tab, selector) >= least_opacity
    expect cloud.width > 25.0 and cloud.height > 15.0
    expect cloud.y > 0.0 and middle(cloud).y < last.y and (middle(cloud).x - last.x).abs() < 25.0
    last = middle(cloud)
    wait(1s)
  }
}

test "the least gas makes a cloud that can be seen, and more never makes a smaller one" (gas: u32) {
  expect radius(Int(gas) + 1) >= radius(gas) >= 13.0
  expect radius(10_000) > 2.0 * radius(1)
}

const style_sheet: [u8] = embed "../../drawing.css"

// A page test reads attributes, so it wouldn't notice a style that overrides one.
test "the style sheet paints the smoke, and leaves its opacity alone" {
  rules = style_sheet.utf8_lossy().split('}').list().filter(rule => rule.contains(".smoke"))
  expect not rules.is_empty()
  for rule in rules {
    expect rule.contains("fill: ")
    expect not ["opacity", "none", "transparent"].any(word => rule.contains(word))
  }
}

test "with reduced motion, the cork doesn't stay in front of the crater's jet" with test_tabs {
  set_time_limit(120s)
  tab = open_volcano()
  tab.set_reduced_motion(true)
  tab.reload()
  tab.click("V. The Archbishop")
  expect becomes_true(20s, () => tab.is_visible("Pop."))
  wait(1s)
  jet = tab.bounding_box(css("#smoke-crater .jet"))
  expect tab.count(css(".cork")) == 0
    or not tab.bounding_boxes(css(".cork")).any(cork => cork.overlaps(jet))
}

// This fails the test if anything but smoke is on top, at a point that's clear of the lid's cord.
fn point_into(tab: BrowserTab, opening: Str, cloud: BoundingBox) {
  column = tab.bounding_box(css(opening))
  at = middle(cloud) + Point(cloud.width / 4.0, 0.0) - Point(column.x, column.y)
  tab.point_at(css(opening), at.x, at.y)
}

test "nothing covers the jet under any lid that has popped" with test_tabs {
  set_time_limit(120s)
  tab = open_tab("/")
  tab.set_frame_rate(5)
  var seen = Set<Beam>()
  for _ in 0..45 {
    wait(200ms)
    for beam in Beam.all {
      lift = frame_of(beam).mouth().y - level_of(tab, "#rig-{beam.name} .lid")
      jet = css("#smoke-{beam.name} .jet")
      if lift > 10.0 and tab.count(jet) == 1 {
        point_into(tab, "#smoke-{beam.name}", tab.bounding_box(jet))
        seen.add(beam)
      }
    }
  }

  expect seen.size == 4
}

test "nothing covers the crater's jet once the cork has leapt clear" with test_tabs {
  set_time_limit(120s)
  tab = open_volcano()
  tab.set_reduced_motion(each(false, true))
  tab.reload()
  tab.click("V. The Archbishop")
  expect becomes_true(20s, () => tab.is_visible("Pop."))

  // No pointer reaches the drawing now, so this looks at every shape that's drawn later.
  later = ":is(#smoke-crater, .shaken, #drawing > g) ~ * :is(path, rect, circle), figcaption"
  for _ in 0..8 {
    wait(200ms)
    heart = middle(tab.bounding_box(css("#smoke-crater .smoke:last-of-type")))
    spot = BoundingBox { x: heart.x, y: heart.y, width: 1.0, height: 1.0 }
    expect not tab.bounding_boxes(css(later)).any(shape => shape.overlaps(spot))
  }
}
