import ../playing {
  advice_on, finding, ledger, open_answered, open_inspected, play, store_tamings, tamed_numerals,
  will_keep,
}

import test_tabs { BrowserTab, css, open_tab, wait }

with test_tabs

const invitation = "Invite the Society"

fn progress(tab: BrowserTab) -> List<Text> { tab.texts(css("#inspection :is(h3, b, p, dd)")) }

fn has_inspectors(tab: BrowserTab) -> Bool { tab.count(css("#drawing #inspectors")) == 1 }

test "left alone, Little Hiccup goes through the programme, and passes with no medal" {
  set_time_limit(120s)
  tab = open_answered(0)
  play(tab, 60s)
  before = ledger(tab)
  expect will_keep(tab) and not has_inspectors(tab)
  tab.click(invitation)
  expect has_inspectors(tab)
  expect ledger(tab) == before and not will_keep(tab) and not tab.is_visible(invitation)
  expect progress(tab) == [
    "The notice: ordinary gas",
    "10 s left",
    "Next, the surge: 300% gas",
    "0, with 3 wanted",
    "0, with 2 wanted",
  ]

  play(tab, 10s)
  expect progress(tab)[..3]
    == ["The surge: 300% gas", "50 s left", "Next, the interval: ordinary gas"]
  play(tab, 50s)
  expect progress(tab)[..3]
    == ["The interval: ordinary gas", "10 s left", "Next, the lull: 50% gas"]
  play(tab, 59.8s)
  expect progress(tab) == [
    "The lull: 50% gas",
    "1 s left",
    "Next, the finding, and ordinary gas",
    "0, with 3 wanted",
    "3, with 2 wanted",
  ]

  expect finding(tab) == [] and not will_keep(tab) and has_inspectors(tab)
  play(tab, 200ms)
  expect not has_inspectors(tab)
  expect ledger(tab)[0] - before[0] == 2_145_000 and progress(tab) == []
  play(tab, 10s)
  expect will_keep(tab)
  expect finding(tab) == [
    "A pass, with no medal",
    "Too few breaths in the surge (0 of 3), though the lull had 3.",
    "“Adequate.” Shall not tell Mother.",
  ]
}

test "The Archbishop is found to have jammed in the lull, and can be inspected again" {
  set_time_limit(120s)
  tab = open_inspected(4)
  play(tab, 80s)
  expect finding(tab) == [] and progress(tab)[0] == "The lull: 30% gas"
  play(tab, 1s)
  expect finding(tab)[..2] == ["The inspection is failed", "The cork jammed in the lull."]
  expect not has_inspectors(tab)
  entered = ledger(tab)[0]
  play(tab, 1s)
  expect ledger(tab)[0] - entered == 40_000
  play(tab, 28s)
  expect will_keep(tab) and finding(tab).size == 3 and tamed_numerals(tab) == ["V"]
  tab.click(invitation)
  expect finding(tab) == [] and progress(tab)[3..] == ["0, with 3 wanted", "0, with 2 wanted"]
}

test "a rope that's untied as the Society is invited fails the inspection in the notice" {
  set_time_limit(120s)
  tab = open_inspected(0)
  expect advice_on(tab)
    == "Rerig as the gas changes, and then hands off. A breath that you touch doesn't count."
  tab.type("Rope", "nothing")
  play(tab, 2s)
  expect finding(tab) == []
  play(tab, 1s)
  expect finding(tab) == [
    "The inspection is failed",
    "The mountain galloped in the notice.",
    "They have left their sandwiches.",
  ]
}

test "a pass says which spell had too few breaths" {
  expect shortfall(Tallies { surge: 3, lull: 1 })
    == "Too few breaths in the lull (1 of 2), though the surge had 3."
  expect shortfall(Tallies { surge: 2, lull: 1 })
    == "Too few breaths in the surge (2 of 3) and in the lull (1 of 2)."
}

test "there's no invitation on the opening screen, even with Her Immensity tamed" {
  tab = open_tab("/")
  tab.set_frame_rate(5)
  store_tamings(tab, ["Her Immensity"])
  wait(2s)
  expect tamed_numerals(tab) == ["VI"] and not tab.is_visible(invitation)
}

test "the invitation takes a taming in the register, and a mountain that's breathing" {
  set_time_limit(120s)
  tab = open_answered(0)
  play(tab, 40s)
  expect tab.is_visible("The mountain breathes") and not tab.is_visible(invitation)
  store_tamings(tab, ["Little Hiccup"])
  expect tab.is_visible(invitation)
  tab.type("Pivot", "52")
  play(tab, 20s)
  expect tab.is_visible("The mountain pants") and not tab.is_visible(invitation)
  tab.click("II. Mount Grumble")
  tab.click("I. Little Hiccup")
  expect tab.is_visible("The mountain broods") and not tab.is_visible(invitation)
}

test "the countdown waits for a pause, the register and the letter, and hurries with the mountain" {
  set_time_limit(120s)
  tab = open_inspected(0)
  wait(5s)
  expect progress(tab)[1] == "10 s left"
  tab.click("Run")
  for sheet in ["Register", "Ask the Professor"] {
    tab.click(sheet)
    wait(5s)
    tab.click("Close")
    expect progress(tab)[1] == "10 s left"
  }

  tab.click("Hurry")
  wait(2s)
  expect progress(tab)[1] == "4 s left"
}

test "the pen's line, the countdown, the pace and a beam's controls are all in view on inviting" {
  set_time_limit(120s)
  (width, height) = each((1400, 860), (390, 800))
  tab = open_answered(each(4, 5))
  tab.resize(width, height)
  tab.click("Hurry")
  wait(21s)
  tab.click(invitation)
  wait(1s)
  if each(false, true) {
    tab.type("Pivot", "45")
    expect tab.is_visible("Put it back")
  }

  (margin, footer) = (tab.bounding_box(css(".margin")), tab.bounding_box(css(".margin > footer")))
  boxes = tab.bounding_boxes(css("#inspection, [role=tab], .control, #put-back"))
  expect boxes.size >= 9
  for box in boxes { expect margin.y <= box.y and box.y + box.height <= footer.y }
  expect footer.y + footer.height <= F64(height) and tab.bounding_box(css("#trace")).y >= 0.0
  expect not tab.overflows_horizontally(css(".margin"))
}
