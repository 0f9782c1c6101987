import ./playing {
  ledger, level_of, open_volcano, rig, rigging, store_tamings, tamed_numerals, title,
}

import random
import test_tabs { BrowserTab, css, open_tab, wait }

with test_tabs

const bare_beam = "nothing at 80, 55, nothing"

test "Mount Grumble starts afresh with its engine, after another volcano or a reload" {
  set_time_limit(120s)
  tab = open_volcano("II. Mount Grumble")
  tab.click("Pause")
  rig(tab, "chain", tag: 65, pivot: 30, weight: "elephant")
  tab.type("Ballast on cork", "piano")
  tab.click("Run")
  wait(20s)
  expect ledger(tab)[2] > 0

  if each(false, true) { tab.reload() }
  tab.click("I. Little Hiccup")
  expect rigging(tab) == [bare_beam, "nothing"]
  shut = level_of(tab, "#rig-a .lid")
  tab.click("II. Mount Grumble")
  expect rigging(tab) == ["chain at 65, 30, elephant", "piano"]
  expect level_of(tab, "#rig-a .lid") == shut

  // That's just enough gas to float the cork and the piano: 52 tons, over 115 feet.
  expect ledger(tab) == [59_800, 59_800, 0]
}

fn bare(volcano: Volcano) -> List<Text> {
  List<Text>.filled(volcano.nature.vents.size, bare_beam) + ["nothing"]
}

fn use_a_control(tab: BrowserTab, volcano: Volcano, edit rng: random.Rng) {
  tab.click("Beam {Beam.all[rng.below(volcano.nature.vents.size)].letter}")
  part = volcano.supplied[rng.below(volcano.supplied.size)]
  match rng.below(5) {
    0 => tab.type("Opens at", "{25 + 5 * rng.below(14)}")
    1 => tab.type("Pivot", "{25 + rng.below(41)}")
    _ if part.kind == :rope => tab.type("Rope", part.name)
    2 => tab.type("Ballast on cork", part.name)
    3 => tab.type("Counterweight", part.name)
    else => tab.type("Counterweight", "nothing")
  }
}

test "in two tabs, a volcano opens as it was last edited, and neither tab disturbs the other" {
  set_time_limit(240s)
  var rng = random.new(each(1, 2, 3))
  tabs = [open_volcano(), open_volcano()]
  for tab in tabs { tab.click("Pause") }
  var ranks = [0, 0]
  var last_edited = volcanoes.map(bare)
  for _ in 0..30 {
    turn = rng.below(2)
    (tab, other) = (tabs[turn], tabs[1 - turn])
    undisturbed = (rigging(other), ledger(other))
    rank = rng.below(volcanoes.size)
    reloads = rng.below(8) == 0
    if reloads { tab.reload() }
    expected = if reloads or rank != ranks[turn] { copy last_edited[rank] } else { rigging(tab) }
    tab.click(title(volcanoes[rank]))
    tab.click("Pause")
    ranks[turn] = rank
    expect rigging(tab) == expected

    for _ in 0..rng.below(3) {
      before = rigging(tab)
      use_a_control(tab, volcanoes[rank], edit rng)
      if rigging(tab) != before { last_edited[rank] = rigging(tab) }
    }

    expect (rigging(other), ledger(other)) == undisturbed
  }
}

test "a second tab that only looks at a volcano, or loses a cork there, doesn't undo an edit" {
  set_time_limit(120s)
  (first, second) = (open_volcano("V. The Archbishop"), open_volcano("V. The Archbishop"))
  first.click("Pause")
  first.type("Counterweight", "whale")
  second.type("Pivot", "55")
  wait(11s)
  second.click("Fetch another cork")
  expect second.value("Counterweight") == "nothing"
  second.click("I. Little Hiccup")
  second.click("V. The Archbishop")
  expect second.value("Counterweight") == "whale"
}

test "the opening screen neither changes nor uses Her Immensity's engine" {
  set_time_limit(120s)
  tab = open_tab("/")
  tab.click("Pause")
  tab.drag(css("#fitted-whale"), to: css("#stored-whale"))
  expect tab.count(css("#fitted-whale")) == 0
  tab.click("VI. Her Immensity")
  expect rigging(tab) == bare(volcanoes[5])

  tab.click("Beam A")
  tab.type("Rope", "chain")
  tab.reload()
  expect tab.count(css("#fitted-whale")) == 1 and tab.count(css(".in-use")) == 8
  tab.click("VI. Her Immensity")
  expect rigging(tab) == ["chain at 80, 55, nothing", bare_beam, bare_beam, bare_beam, "nothing"]
}

test "a damaged engine is ignored whole, and costs neither the register nor another engine" {
  set_time_limit(120s)
  tab = open_volcano("VI. Her Immensity")
  store_tamings(tab, ["Mount Grumble"])
  tab.type("Rope", "chain")
  tab.click("I. Little Hiccup")
  rig(tab, "bell_rope", tag: 65, pivot: 42, weight: "anvil")
  text = tab.stored(:local, "cork-engine-rigging-I") else panic("nothing was saved")

  for (sound, damaged) in [
    (`"anvil"`, `"whale"`),
    (`["anvil",`, `["anvil","stores"],["whale",`),
    (`,["anvil",{"outer_end":"a"}]`, ""),
    (`"anvil"`, `"hippopotamus"`),
    (`"outer_end":"a"`, `"outer_end":"b"`),
    (`{"inner_end":"a"}`, `"cork_top"`),
    (`"beam_count":1`, `"beam_count":2`),
    (`"pivot":42`, `"pivot":0`),
    (`"pivot":42,`, ""),
    (`"pivot":55`, `"pivot":30`),
    (`"trip":65`, `"trip":67`),
    (`]}`, ""),
  ] {
    tab.store(:local, "cork-engine-rigging-I", text.replace(sound, damaged))
    tab.reload()
    tab.click("I. Little Hiccup")
    expect rigging(tab) == bare(volcanoes[0])
    expect tab.texts(css(".stored:not(.in-use) text:not(.small)")) == ["Bell rope", "Anvil"]
    tab.click("VI. Her Immensity")
    expect tab.value("Rope") == "chain" and tamed_numerals(tab) == ["II"]
  }
}

test "an engine is saved and read in the form that browsers already hold" {
  text = `{"beam_count":1,"places":[["bell_rope",{"inner_end":"a"}],["anvil","cork_top"]],`
    + `"settings":[{"pivot":42,"trip":65},{"pivot":55,"trip":80},{"pivot":55,"trip":80},`
    + `{"pivot":55,"trip":80}]}`
  tab = open_tab("/")
  tab.store(:local, "cork-engine-rigging-I", text)
  tab.click("I. Little Hiccup")
  expect rigging(tab) == ["bell_rope at 65, 42, nothing", "anvil"]
  tab.type("Opens at", "70")
  expect tab.stored(:local, "cork-engine-rigging-I") == text.replace("65", "70")
}

test "a saved engine with two weights on one hook is ignored" {
  tab = open_volcano("II. Mount Grumble")
  tab.type("Counterweight", "whale")
  tab.type("Ballast on cork", "anvil")
  text = tab.stored(:local, "cork-engine-rigging-II") else panic("nothing was saved")
  tab.store(:local, "cork-engine-rigging-II", text.replace(`"cork_top"`, `{"outer_end":"a"}`))
  tab.reload()
  tab.click("II. Mount Grumble")
  expect rigging(tab) == bare(volcanoes[1])
}

test "an engine that the browser won't save is kept for now, and the margin says so" {
  warning = "This browser won't save the engine, so a reload will lose it."
  tab = open_volcano()
  tab.set_storage_full(true)
  tab.type("Rope", "bell_rope")
  tab.click("II. Mount Grumble")
  tab.click("I. Little Hiccup")
  expect tab.value("Rope") == "bell_rope" and tab.is_visible(warning)

  tab.set_storage_full(false)
  tab.type("Pivot", "42")
  expect not tab.is_visible(warning)
  tab.reload()
  tab.click("I. Little Hiccup")
  expect rigging(tab) == ["bell_rope at 80, 42, nothing", "nothing"]
}
