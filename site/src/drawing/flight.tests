import ../playing { advice_on, ledger, level_of, open_doomed_volcano, open_volcano }
import ../rules/parts { Beam }
import ./linkage { frame_of }

import test_tabs { becomes_true, css, wait }

fn feet(written: Str) -> Int {
  written.cut(' ').0.replace(",", "").to_int() else panic("it isn't a number of feet")
}

test "a harder throw goes higher, and through more of the notebook" {
  gentle = Ascent(80_000, 1000)
  violent = Ascent(96_000, 30_000)
  expect (gentle.altitude, gentle.pages()) == (13_000, 3)
  expect (violent.altitude, violent.pages()) == (102_000, Experiment.all.size)
}

test "every vent stays in view for as long as the mountain runs, however far the cork is going" {
  (altitude, pages) = each((0, 3), (15_000, 4), (30_000, 5), (900_000, 6))
  var ascent = Ascent { altitude }
  expect ascent.pages() == pages
  while not ascent.has_left_mountain() {
    ascent.ticks += 1
    expect Beam.all.all(beam => frame_of(beam).mouth().y + distance_flown(ascent) < page_height)
  }
}

test "a thrown cork has its altitude recorded, and the next one keeps the engine" with test_tabs {
  tab = open_volcano()
  tab.type("Counterweight", "anvil")
  tab.type("Pivot", "33")
  expect becomes_true(40s, () => tab.is_visible("The cork has left the diagram."))
  expect tab.is_visible("Sitting on it") and not tab.is_visible(css("#altitude"))

  // It's half way up after half of its 12.8 seconds.
  wait(6.4s)
  expect 6100 < feet(tab.texts(css("#altimeter"))[0]) < 6600
  wait(6.6s)
  expect tab.count(css("#smoke-crater .smoke")) > 0 and ledger(tab) == [187_513, 12_401, 175_112]

  // About 84 tons gives 10,500 feet, and a speed of six feet a second gives 1,800 more.
  written = tab.texts(css("#altitude text"))[0]
  expect 12_000 < feet(written) < 12_600
  expect advice_on(tab).contains("It reached {written}.")

  tab.click("Fetch another cork")
  expect (tab.value("Counterweight"), tab.value("Pivot")) == ("anvil", "33")
  expect tab.count(css(".old-page")) == 0 and ledger(tab)[2] == 0
}

test "a bare Little Hiccup's certificate has the lowest citation" with test_tabs {
  tab = open_volcano()
  wait(40s)
  expect tab.texts(css("#altitude text"))[..2] == ["12,496 feet", "Some geese have complained."]
}

test "a doomed Old Unfaithful's certificate has the highest citation" with test_tabs {
  set_time_limit(120s)
  tab = open_doomed_volcano()
  tab.click("Hurry")
  wait(280s / 3)
  expect tab.texts(css("#altitude text"))[..2]
    == ["63,912 feet", "The Astronomer Royal has named it."]
}

test "with reduced motion, the pages hold still until the altitude is recorded" with test_tabs {
  set_time_limit(120s)
  tab = open_volcano()
  tab.set_reduced_motion(true)
  tab.reload()
  tab.click("V. The Archbishop")
  tab.click("Hurry")
  expect becomes_true(10s, () => tab.is_visible("Pop."))
  wait(2s)
  expect level_of(tab, "#drawing > g:first-child") == 0.0
  expect becomes_true(10s, () => tab.count(css("#altitude")) == 1)
  expect level_of(tab, "#drawing > g:first-child") > 4000.0
  expect tab.is_visible("GRAND CRU")
}

test "after a launch, the caption only counts gas that can be seen leaving" with test_tabs {
  set_time_limit(120s)
  tab = open_volcano("V. The Archbishop")
  expect becomes_true(20s, () => tab.is_visible("Pop."))
  at_launch = ledger(tab)
  while not tab.is_visible(css("#altitude")) {
    before = ledger(tab)
    wait(400ms)
    if ledger(tab) != before {
      jet = tab.bounding_box(css("#smoke-crater .smoke:last-of-type"))
      expect jet.overlaps(tab.bounding_box(css("#drawing")))
    }
  }

  // Most of the gas was seen to follow the cork, and the rest waits inside.
  at_rest = ledger(tab)
  expect at_rest[1] < at_launch[1] / 4 and at_rest[0] == at_rest[1] + at_rest[2]
  wait(5s)
  expect ledger(tab) == at_rest
}

test "the caption doesn't cut through POP! as the view leaves The Archbishop" with test_tabs {
  set_time_limit(120s)
  pop = css("text", text: "POP!")
  tab = open_volcano("V. The Archbishop")
  tab.resize(1400, 860)
  expect becomes_true(20s, () => tab.count(pop) == 1)
  tab.set_frame_rate(20)
  for _ in 0..60 {
    caption = tab.bounding_box(css("figcaption"))
    expect tab.count(pop) == 0 or not tab.bounding_box(pop).overlaps(caption)
    wait(50ms)
  }
}

test "in any window the drawing slides out of view above the caption, and POP! is never cut"
    with test_tabs {
  set_time_limit(120s)
  (width, height) = each((1400, 860), (1280, 535), (1100, 1000), (390, 760))
  pop = css("text", text: "POP!")
  tab = open_volcano("V. The Archbishop")
  tab.resize(width, height)
  tab.click("Hurry")
  expect becomes_true(10s, () => tab.count(pop) == 1)
  tab.click("Run")
  tab.set_frame_rate(20)

  // The element around the drawing hides whatever leaves it.
  frame = tab.bounding_box(css(":has(> #drawing)"))
  expect frame.y + frame.height <= tab.bounding_box(css("figcaption")).y
  while tab.count(pop) == 1 {
    word = tab.bounding_box(pop)
    expect word.y + word.height <= frame.y + frame.height
    wait(50ms)
  }
}
