import ../playing {
  finding, open_answered, open_doomed_volcano, open_inspected, open_volcano, play, rig, settings,
  store_register, store_tamings, tamed_numerals, title,
}

import test_tabs { BrowserTab, becomes_true, css, wait }

with test_tabs

fn read_register(tab: BrowserTab, cells: Str) -> List<Text> {
  tab.click("Register")
  texts = tab.texts(css("dialog tbody {cells}"))
  tab.click("Close")
  texts
}

fn registered(tab: BrowserTab) -> List<Text> { read_register(tab, "td:not(:last-child)") }

fn medals(tab: BrowserTab) -> List<Text> { read_register(tab, "td:last-child") }

test "a taming is stamped, leads on to the next volcano, and outlasts a reload" {
  set_time_limit(120s)
  tab = open_volcano()
  rig(tab, "bell_rope", tag: 65, pivot: 42)
  expect registered(tab)[..4] == ["Little Hiccup", "At large", "0", "—"]
  tab.click("Hurry")
  expect becomes_true(30s, () => tab.is_visible("TAMED"))
  expect tab.has_text(css(".condition"), "3 of 3")
  tab.click("On to Mount Grumble")
  expect tab.texts(css("h2")) == ["II. Mount Grumble"] and not tab.is_visible("TAMED")
  tab.reload()
  expect tamed_numerals(tab) == ["I"]
  expect registered(tab)[..6] == ["Little Hiccup", "Tamed", "0", "—", "Mount Grumble", "At large"]
}

test "an engine that won't keep earns nothing, and only its launch is registered" {
  set_time_limit(120s)
  tab = open_doomed_volcano()
  wait(68s)
  expect tab.has_text(css(".condition"), "4 of 4")
  expect tab.count(css("#stamp, .onward, nav .tamed")) == 0
  tab.click("Hurry")
  wait(63s)
  expect registered(tab)[12..16] == ["Old Unfaithful", "At large", "1", "63,912 feet"]
}

test "corks lost in two tabs are each counted once" {
  set_time_limit(120s)
  first = open_volcano()
  second = open_volcano()
  first.click("Hurry")
  expect becomes_true(60s, () => second.is_visible(css("#altitude")))
  altitude = first.texts(css("#altitude text"))[0]
  expect registered(first)[..4] == ["Little Hiccup", "At large", "2", altitude]
}

test "a damaged register is started afresh" {
  tab = open_volcano()
  store_register(tab, ["Little Hiccup"], `{"corks_lost":-1}`)
  tab.reload()
  expect registered(tab)[..4] == ["Little Hiccup", "At large", "0", "—"]
}

test "a register with no room for another lost cork doesn't stop the clock" {
  tab = open_volcano("V. The Archbishop")
  store_register(tab, ["The Archbishop"], `{"corks_lost":9223372036854775807}`)
  expect becomes_true(20s, () => tab.is_visible("Pop."))
}

test "a register that an earlier visit saved is read back whole" {
  tab = open_volcano()
  store_register(tab, ["Mount Grumble"], `{"is_tamed":true,"corks_lost":3,"highest":41250}`)
  tab.reload()
  expect registered(tab)[4..8] == ["Mount Grumble", "Tamed", "3", "41,250 feet"]
}

test "a return to a tamed volcano leads on at once, but has to earn its own stamp" {
  set_time_limit(120s)
  tab = open_volcano()
  rig(tab, "bell_rope", tag: 65, pivot: 42)
  for reloads in [false, true] {
    tab.click("Hurry")
    expect becomes_true(30s, () => tab.is_visible("TAMED"))
    if reloads { tab.reload() }
    tab.click("II. Mount Grumble")
    expect tab.count(css(".onward")) == 0
    tab.click("I. Little Hiccup")
    expect tab.is_visible("On to Mount Grumble")
    wait(25s)
    expect tab.is_visible("The mountain breathes") and not tab.is_visible("TAMED")
  }
}

test "each volcano leads on just if the register has it as tamed, with any cork" {
  set_time_limit(120s)
  parity = each(0, 1)
  tamed = volcanoes.filter(volcano => volcano.rank() % 2 == parity)
  tab = open_volcano()
  store_tamings(tab, tamed.map(volcano => volcano.name))
  for rank, volcano in volcanoes {
    var wanted = List<Text>()
    if rank % 2 == parity and rank < 5 { wanted.push("On to {volcanoes[rank + 1].name}") }
    tab.click(title(volcano))
    expect tab.texts(css(".onward")) == wanted
    tab.click("Hurry")
    wait(10s)
    expect tab.texts(css(".onward")) == wanted
    tab.click("Fetch another cork")
    expect tab.texts(css(".onward")) == wanted
  }
}

test "a taming leads on even if the browser won't save the register" {
  set_time_limit(120s)
  tab = open_volcano()
  tab.set_storage_full(true)
  rig(tab, "bell_rope", tag: 65, pivot: 42)
  tab.click("Hurry")
  expect becomes_true(30s, () => tab.is_visible("On to Mount Grumble"))
}

const no_medals: List<Text> = List.filled(6, "—")

fn store_hiccups_medal(tab: BrowserTab, score: Int, is_heard: Bool = true) {
  saved = `{"best_scores":{"Little Hiccup":` + "{score}" + `}}`
  tab.store(:local, "cork-engine-medals", saved, is_heard: is_heard)
}

// Little Hiccup, paused 110 seconds from a medal with a score of 11.
fn open_promising_inspection() -> BrowserTab {
  tab = open_inspected(0)
  play(tab, 10s)
  tab.type("Pivot", "40")
  tab
}

test "a medal is entered as the inspection ends, is shown, and outlasts a reload" {
  set_time_limit(120s)
  tab = open_promising_inspection()
  play(tab, 109.8s)
  expect medals(tab) == no_medals and tab.count(css("#medal, .medalled, #finding")) == 0
  play(tab, 200ms)
  expect finding(tab)[..2]
    == ["The Society's medal!", "8 breaths in the surge and 3 in the lull make a score of 11."]
  expect tab.texts(css("#medal")) == ["11"] and tab.texts(css(".medalled")) == ["I"]

  tab.reload()
  expect medals(tab) == ["Won, scoring 11", "—", "—", "—", "—", "—"]
  expect tab.count(css("#medal")) == 0 and tab.count(css(".medalled svg")) == 1
  tab.click("I. Little Hiccup")
  expect settings(tab)[1] == "×1.50" and tab.texts(css("#medal")) == ["11"]
  expect tab.count(css("#inspection, #finding")) == 0
}

test "an inspection that's abandoned has no finding and no medal" {
  set_time_limit(120s)
  tab = open_promising_inspection()
  play(tab, 105s)
  if each(false, true) { tab.reload() } else { tab.click("II. Mount Grumble") }
  tab.click("I. Little Hiccup")
  wait(10s)
  expect medals(tab) == no_medals and tab.count(css("#inspection, #finding, #medal")) == 0
}

test "a failed inspection and a lost cork leave an earlier medal as it was" {
  set_time_limit(120s)
  tab = open_inspected(0)
  store_hiccups_medal(tab, 11)
  play(tab, 10s)
  tab.type("Rope", "nothing")
  play(tab, 1.8s)
  expect finding(tab)[1] == "The mountain galloped in the surge."
  tab.click("Run")
  expect becomes_true(30s, () => tab.is_visible("Pop."))
  expect registered(tab)[..3] == ["Little Hiccup", "Tamed", "1"] and tab.is_visible(css("#finding"))
  tab.click("Fetch another cork")
  expect medals(tab)[0] == "Won, scoring 11" and tab.count(css("#inspection, #finding")) == 0
}

test "an old register takes a medal from one tab, and a lost cork from another" {
  set_time_limit(240s)
  record = `{"is_tamed":true,"corks_lost":2,"highest":41250}`
  first = open_answered(0)
  store_register(first, ["The Two Aunts"], record)
  expect registered(first)[8..11] == ["The Two Aunts", "Tamed", "2"] and medals(first) == no_medals
  play(first, 60s)
  first.click("Invite the Society")
  play(first, 10s)
  first.type("Pivot", "40")
  play(first, 90s)

  second = open_volcano()
  second.type("Rope", "nothing")
  play(first, 30s)
  for tab in [first, second] {
    expect registered(tab)[..3] == ["Little Hiccup", "Tamed", "1"]
    expect registered(tab)[8..11] == ["The Two Aunts", "Tamed", "2"]
    expect medals(tab)[..3] == ["Won, scoring 11", "—", "—"]
  }

  // This is how a tab would save the register if it were running a build from before medals.
  store_register(second, ["The Two Aunts"], record)
  second.reload()
  expect medals(second)[0] == "Won, scoring 11"
}

test "the better of two scores is kept, even if this tab never heard of the other" {
  set_time_limit(120s)
  (other, best) = each((9, 11), (12, 12))
  tab = open_promising_inspection()
  store_hiccups_medal(tab, other, is_heard: false)
  play(tab, 110s)
  expect finding(tab)[1].contains("a score of 11.")
  tab.reload()
  expect medals(tab)[0] == "Won, scoring {best}"
}
