import ./playing { ledger, level_of, open_volcano, rig }

import random
import test_tabs { BrowserTab, css, open_tab, wait }

with test_tabs

const bare_beam = "nothing at 80, 55, nothing"

// Each beam's rope, tag, pivot and counterweight, and then the ballast, as the bench gives them.
fn rigging(tab: BrowserTab) -> List<Text> {
  var lines = List<Text>()
  for beam in tab.texts(css("[role=tab]")) {
    tab.click(beam)
    (rope, weight) = (tab.value("Rope"), tab.value("Counterweight"))
    lines.push("{rope} at {tab.value("Opens at")}, {tab.value("Pivot")}, {weight}")
  }

  lines + [tab.value("Ballast on cork")]
}

test "Mount Grumble starts afresh with its engine, after another volcano or a reload" {
  set_time_limit(120s)
  tab = open_volcano("II. Mount Grumble")
  tab.click("Pause")
  rig(tab, "chain", trip: 65, pivot: 30, weight: "elephant")
  tab.type("Ballast on cork", "piano")
  tab.click("Run")
  wait(20s)
  expect ledger(tab)[2] > 0

  if each(false, true) { tab.reload() }
  tab.click("I. Little Hiccup")
  expect rigging(tab) == [bare_beam, "nothing"]
  shut = level_of(tab, "#rig-a .lid")
  tab.click("II. Mount Grumble")
  expect rigging(tab) == ["chain at 65, 30, elephant", "piano"]
  expect level_of(tab, "#rig-a .lid") == shut

  // That's just enough gas to float the cork and the piano: 52 tons, over 115 feet.
  expect ledger(tab) == [59_800, 59_800, 0]
}

fn title(volcano: Volcano) -> Text { "{volcano.numeral}. {volcano.name}" }

fn bare(volcano: Volcano) -> List<Text> {
  List<Text>.filled(volcano.nature.vents.size, bare_beam) + ["nothing"]
}

fn use_a_control(tab: BrowserTab, volcano: Volcano, edit rng: random.Rng) {
  tab.click("Beam {Beam.all[rng.below(volcano.nature.vents.size)].letter}")
  part = volcano.supplied[rng.below(volcano.supplied.size)]
  match rng.below(5) {
    0 => tab.type("Opens at", "{25 + 5 * rng.below(14)}")
    1 => tab.type("Pivot", "{25 + rng.below(41)}")
    _ if part.kind == :rope => tab.type("Rope", part.name)
    2 => tab.type("Ballast on cork", part.name)
    3 => tab.type("Counterweight", part.name)
    else => tab.type("Counterweight", "nothing")
  }
}

test "in two tabs, a volcano opens as it was last edited, and neither tab disturbs the other" {
  set_time_limit(240s)
  var rng = random.new(each(1, 2, 3))
  tabs = [open_volcano(), open_volcano()]
  for tab in tabs { tab.click("Pause") }
  var ranks = [0, 0]
  var last_edited = volcanoes.map(bare)
  for _ in 0..30 {
    turn = rng.below(2)
    (tab, other) = (tabs[turn], tabs[1 - turn])
    undisturbed = (rigging(other), ledger(other))
    rank = rng.below(volcanoes.size)
    reloads = rng.below(8) == 0
    if reloads { tab.reload() }
    expected = if reloads or rank != ranks[turn] { copy last_edited[rank] } else { rigging(tab) }
    tab.click(title(volcanoes[rank]))
    tab.click("Pause")
    ranks[turn] = rank
    expect rigging(tab) == expected

    for _ in 0..rng.below(3) {
      before = rigging(tab)
      use_a_control(tab, volcanoes[rank], edit rng)
      if rigging(tab) != before { last_edited[rank] = rigging(tab) }
    }

    expect (rigging(other), ledger(other)) == undisturbed
  }
}
