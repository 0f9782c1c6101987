import ../playing { open_doomed_volcano, open_volcano, rig }

import test_tabs { BrowserTab, becomes_true, css, wait }

with test_tabs

fn registered(tab: BrowserTab) -> List<Text> {
  tab.click("Register")
  cells = tab.texts(css("dialog tbody td"))
  tab.click("Close")
  cells
}

test "a taming is stamped, leads on to the next volcano, and outlasts a reload" {
  set_time_limit(120s)
  tab = open_volcano()
  rig(tab, "bell_rope", trip: 65, pivot: 42)
  expect registered(tab)[..4] == ["Little Hiccup", "At large", "0", "—"]
  tab.click("Hurry")
  expect becomes_true(30s, () => tab.is_visible("TAMED"))
  expect tab.has_text(css(".condition"), "3 of 3")
  tab.click("On to Mount Grumble")
  expect tab.texts(css("h2")) == ["II. Mount Grumble"] and not tab.is_visible("TAMED")
  tab.reload()
  expect tab.texts(css("nav .tamed")) == ["I"]
  expect registered(tab)[..6] == ["Little Hiccup", "Tamed", "0", "—", "Mount Grumble", "At large"]
}

test "an engine that won't keep earns nothing, and only its launch is registered" {
  set_time_limit(120s)
  tab = open_doomed_volcano()
  wait(68s)
  expect tab.has_text(css(".condition"), "4 of 4")
  expect tab.count(css("#stamp, .onward, nav .tamed")) == 0
  tab.click("Hurry")
  wait(63s)
  expect registered(tab)[12..16] == ["Old Unfaithful", "At large", "1", "63,912 feet"]
}

test "corks lost in two tabs are each counted once" {
  set_time_limit(120s)
  first = open_volcano()
  second = open_volcano()
  first.click("Hurry")
  expect becomes_true(60s, () => second.is_visible(css("#verdict")))
  altitude = first.texts(css("#verdict text"))[0]
  expect registered(first)[..4] == ["Little Hiccup", "At large", "2", altitude]
}

test "a damaged register is started afresh" {
  tab = open_volcano()
  tab.store(:local, "cork-engine-records", `{"by_volcano":{"Little Hiccup":{"corks_lost":-1}}}`)
  tab.reload()
  expect registered(tab)[..4] == ["Little Hiccup", "At large", "0", "—"]
}

test "a register with no room for another lost cork doesn't stop the clock" {
  tab = open_volcano("V. The Archbishop")
  full = `{"by_volcano":{"The Archbishop":{"corks_lost":9223372036854775807}}}`
  tab.store(:local, "cork-engine-records", full)
  expect becomes_true(20s, () => tab.is_visible("Pop."))
}

test "a register that an earlier visit saved is read back whole" {
  tab = open_volcano()
  saved = `{"by_volcano":{"Mount Grumble":{"is_tamed":true,"corks_lost":3,"highest":41250}}}`
  tab.store(:local, "cork-engine-records", saved)
  tab.reload()
  expect registered(tab)[4..8] == ["Mount Grumble", "Tamed", "3", "41,250 feet"]
}

test "a return to a tamed volcano leads on at once, but has to earn its own stamp" {
  set_time_limit(120s)
  tab = open_volcano()
  rig(tab, "bell_rope", trip: 65, pivot: 42)
  for reloads in [false, true] {
    tab.click("Hurry")
    expect becomes_true(30s, () => tab.is_visible("TAMED"))
    if reloads { tab.reload() }
    tab.click("II. Mount Grumble")
    expect tab.count(css(".onward")) == 0
    tab.click("I. Little Hiccup")
    expect tab.is_visible("On to Mount Grumble")
    wait(25s)
    expect tab.is_visible("The mountain breathes") and not tab.is_visible("TAMED")
  }
}

test "each volcano leads on just if the register has it as tamed, with any cork" {
  set_time_limit(120s)
  parity = each(0, 1)
  tamed = volcanoes.filter(volcano => volcano.rank() % 2 == parity)
  entries = tamed.map(volcano => `"` + volcano.name + `":{"is_tamed":true}`).join(",")
  tab = open_volcano()
  tab.store(:local, "cork-engine-records", `{"by_volcano":{` + entries + `}}`)
  for rank, volcano in volcanoes {
    var wanted = List<Text>()
    if rank % 2 == parity and rank < 5 { wanted.push("On to {volcanoes[rank + 1].name}") }
    tab.click("{volcano.numeral}. {volcano.name}")
    expect tab.texts(css(".onward")) == wanted
    tab.click("Hurry")
    wait(10s)
    expect tab.texts(css(".onward")) == wanted
    tab.click("Fetch another cork")
    expect tab.texts(css(".onward")) == wanted
  }
}

test "a taming leads on even if the browser won't save the register" {
  set_time_limit(120s)
  tab = open_volcano()
  tab.set_storage_full(true)
  rig(tab, "bell_rope", trip: 65, pivot: 42)
  tab.click("Hurry")
  expect becomes_true(30s, () => tab.is_visible("On to Mount Grumble"))
}
