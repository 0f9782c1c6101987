// What the page's tests share: ways to open a volcano, steps to take, and what's read back.
import ./rules/engine { Engine }
import ./rules/samples { answered, bound_to_launch }
import ./rules/volcanoes { Volcano, volcanoes }

import test_tabs { BrowserTab, css, open_blank_tab, open_tab, wait }

// The label of a volcano's button.
pub fn title(volcano: Volcano) -> Text { "{volcano.numeral}. {volcano.name}" }

pub fn open_volcano(label: Str = "I. Little Hiccup") -> BrowserTab {
  tab = open_tab("/")
  tab.set_frame_rate(5)
  tab.click(label)
  tab
}

// Rigs Old Unfaithful before the clock starts, so that it completes its run and later jams.
pub fn open_doomed_volcano() -> BrowserTab {
  tab = open_volcano("IV. Old Unfaithful")
  tab.click("Pause")
  rig_beams(tab, bound_to_launch().mountain.engine)
  tab.click("Run")
  tab
}

// Opens a volcano, paused, and rigs the Professor's answer before its clock starts.
pub fn open_answered(rank: Int) -> BrowserTab {
  tab = open_tab("/")
  rig_answer(tab, rank)
  tab
}

// The same, on a touch screen of this size.
pub fn open_answered_on_phone(rank: Int, width: Int, height: Int) -> BrowserTab {
  tab = open_blank_tab()
  tab.add_touch_screen()
  tab.resize(width, height)
  tab.visit("/")
  rig_answer(tab, rank)
  tab
}

fn rig_answer(tab: BrowserTab, rank: Int) {
  volcano = volcanoes[rank]
  tab.set_frame_rate(5)
  tab.click(title(volcano))
  tab.click("Pause")
  rig_beams(tab, answered(volcano).mountain.engine)
}

// The Professor's answer, paused at 60 seconds with the Society just invited.
pub fn open_inspected(rank: Int) -> BrowserTab {
  tab = open_answered(rank)
  play(tab, 60s)
  tab.click("Invite the Society")
  tab
}

pub fn rig(tab: BrowserTab, rope: Str, tag: Int, pivot: Int, weight: Str = "nothing") {
  tab.type("Rope", rope)
  tab.type("Opens at", "{tag}")
  tab.type("Pivot", "{pivot}")
  tab.type("Counterweight", weight)
}

// Rigs each beam as it is in this engine, and leaves the last one on the workbench.
pub fn rig_beams(tab: BrowserTab, engine: Engine) {
  for beam in engine.beams() {
    setting = engine.setting(beam)
    rope = engine.part_at(:inner_end(beam))?.name else "nothing"
    weight = engine.part_at(:outer_end(beam))?.name else "nothing"
    tab.click("Beam {beam.letter}")
    rig(tab, rope, setting.tag, setting.pivot, weight: weight)
  }
}

// Runs a paused mountain for just this long, and pauses it again.
pub fn play(tab: BrowserTab, time: Duration) {
  tab.click("Run")
  wait(time)
  tab.click("Pause")
}

// Saves a register in which just these volcanoes have this record. The JSON is spelled out here,
// and not encoded by the game, so that a change to what's saved would be noticed.
pub fn store_register(tab: BrowserTab, names: [Text], record: Str) {
  entries = names.map(name => `"` + name + `":` + record).join(",")
  tab.store(:local, "cork-engine-records", `{"by_volcano":{` + entries + `}}`)
}

pub fn store_tamings(tab: BrowserTab, names: [Text]) {
  store_register(tab, names, `{"is_tamed":true}`)
}

// The gas that has entered, that's inside and that has escaped, as the caption gives them.
pub fn ledger(tab: BrowserTab) -> List<Int> {
  tab.texts(css("figcaption b")).filter_map(figure => figure.replace(",", "").to_int())
}

// Each beam's rope, tag, pivot and counterweight, and then the ballast, as the bench gives them.
pub fn rigging(tab: BrowserTab) -> List<Text> {
  var lines = List<Text>()
  for beam in tab.texts(css("[role=tab]")) {
    tab.click(beam)
    (rope, weight) = (tab.value("Rope"), tab.value("Counterweight"))
    lines.push("{rope} at {tab.value("Opens at")}, {tab.value("Pivot")}, {weight}")
  }

  lines + [tab.value("Ballast on cork")]
}

// The chosen beam's tag and pivot, as they're written beside their sliders.
pub fn settings(tab: BrowserTab) -> List<Text> { tab.texts(css("output")) }

pub fn advice_on(tab: BrowserTab) -> Text { tab.texts(css("#advice"))[0] }

pub fn will_keep(tab: BrowserTab) -> Bool { advice_on(tab).contains("It will keep") }

// What's written beside "A full breath", "The last one" and "In a row".
pub fn breath_figures(tab: BrowserTab) -> List<Text> { tab.texts(css(".condition dd")) }

pub fn last_one(tab: BrowserTab) -> Text { breath_figures(tab)[1] }

// The finding's headline, reason and remark, or nothing if there's no finding.
pub fn finding(tab: BrowserTab) -> List<Text> { tab.texts(css("#finding > *")) }

pub fn is_stamped(tab: BrowserTab) -> Bool { tab.count(css("#stamp")) == 1 }

pub fn tamed_numerals(tab: BrowserTab) -> List<Text> { tab.texts(css("nav .tamed")) }

// How far down the page an element's transform moves it.
pub fn level_of(tab: BrowserTab, selector: Str) -> F64 {
  transform = tab.attribute(css(selector), "transform") else panic("it has no transform")
  transform.replace(")", "").split(' ').list()[1].to_float() else panic("it isn't a translation")
}
