// Steps that the page's tests share.
import ./rules/parts { Beam }
import ./rules/volcanoes { volcanoes }

import test_tabs { BrowserTab, css, open_blank_tab, open_tab, wait }

pub fn open_volcano(title: Str = "I. Little Hiccup") -> BrowserTab {
  tab = open_tab("/")
  tab.set_frame_rate(5)
  tab.click(title)
  tab
}

// The gas that has entered, that's inside and that has escaped, as the caption gives them.
pub fn ledger(tab: BrowserTab) -> List<Int> {
  tab.texts(css("figcaption b")).filter_map(figure => figure.replace(",", "").to_int())
}

pub fn rig(tab: BrowserTab, rope: Str, trip: Int, pivot: Int, weight: Str = "nothing") {
  tab.type("Rope", rope)
  tab.type("Opens at", "{trip}")
  tab.type("Pivot", "{pivot}")
  tab.type("Counterweight", weight)
}

// Each beam's rope, tag, pivot and counterweight, and then the ballast, as the bench gives them.
pub fn rigging(tab: BrowserTab) -> List<Text> {
  var lines = List<Text>()
  for beam in tab.texts(css("[role=tab]")) {
    tab.click(beam)
    (rope, weight) = (tab.value("Rope"), tab.value("Counterweight"))
    lines.push("{rope} at {tab.value("Opens at")}, {tab.value("Pivot")}, {weight}")
  }

  lines + [tab.value("Ballast on cork")]
}

pub fn will_keep(tab: BrowserTab) -> Bool { tab.has_text(css("#advice"), "It will keep") }

// Rigs Old Unfaithful before the clock starts, so that it completes its run and later jams.
pub fn open_doomed_volcano() -> BrowserTab {
  tab = open_volcano("IV. Old Unfaithful")
  tab.click("Pause")
  rig(tab, "rubber", trip: 70, pivot: 36, weight: "bell")
  tab.click("Beam B")
  rig(tab, "chain", trip: 70, pivot: 41)
  tab.click("Run")
  tab
}

// How far down the page an element's transform moves it.
pub fn level_of(tab: BrowserTab, selector: Str) -> F64 {
  transform = tab.attribute(css(selector), "transform") else panic("it has no transform")
  transform.replace(")", "").split(' ').list()[1].to_float() else panic("it isn't a translation")
}

// Opens a volcano, paused, and rigs the Professor's answer before its clock starts.
pub fn open_answered(rank: Int) -> BrowserTab {
  tab = open_tab("/")
  rig_answer(tab, rank)
  tab
}

// The same, on a touch screen of this size.
pub fn open_answered_on_phone(rank: Int, width: Int, height: Int) -> BrowserTab {
  tab = open_blank_tab()
  tab.add_touch_screen()
  tab.resize(width, height)
  tab.visit("/")
  rig_answer(tab, rank)
  tab
}

fn rig_answer(tab: BrowserTab, rank: Int) {
  volcano = volcanoes[rank]
  tab.set_frame_rate(5)
  tab.click("{volcano.numeral}. {volcano.name}")
  tab.click("Pause")
  for i, answer in volcano.answer {
    tab.click("Beam {Beam.all[i].letter}")
    rig(tab, answer.rope.name, answer.trip, answer.pivot, weight: answer.weight.name)
  }
}

// Runs a paused mountain for just this long, and pauses it again.
pub fn play(tab: BrowserTab, time: Duration) {
  tab.click("Run")
  wait(time)
  tab.click("Pause")
}

// The Professor's answer, paused at 60 seconds with the Society just invited.
pub fn open_inspected(rank: Int) -> BrowserTab {
  tab = open_answered(rank)
  play(tab, 60s)
  tab.click("Invite the Society")
  tab
}
