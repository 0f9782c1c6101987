import ./playing { ledger, level_of, open_volcano, rig }

import test_tabs { BrowserTab, css, wait }

with test_tabs

const bare_beam = "nothing at 80, 55, nothing"

// Each beam's rope, tag, pivot and counterweight, and then the ballast, as the bench gives them.
fn rigging(tab: BrowserTab) -> List<Text> {
  var lines = List<Text>()
  for beam in tab.texts(css("[role=tab]")) {
    tab.click(beam)
    (rope, weight) = (tab.value("Rope"), tab.value("Counterweight"))
    lines.push("{rope} at {tab.value("Opens at")}, {tab.value("Pivot")}, {weight}")
  }

  lines + [tab.value("Ballast on cork")]
}

test "Mount Grumble starts afresh with its engine, after another volcano or a reload" {
  set_time_limit(120s)
  tab = open_volcano("II. Mount Grumble")
  tab.click("Pause")
  rig(tab, "chain", trip: 65, pivot: 30, weight: "elephant")
  tab.type("Ballast on cork", "piano")
  tab.click("Run")
  wait(20s)
  expect ledger(tab)[2] > 0

  if each(false, true) { tab.reload() }
  tab.click("I. Little Hiccup")
  expect rigging(tab) == [bare_beam, "nothing"]
  shut = level_of(tab, "#rig-a .lid")
  tab.click("II. Mount Grumble")
  expect rigging(tab) == ["chain at 65, 30, elephant", "piano"]
  expect level_of(tab, "#rig-a .lid") == shut

  // That's just enough gas to float the cork and the piano: 52 tons, over 115 feet.
  expect ledger(tab) == [59_800, 59_800, 0]
}
