// Steps that the page's tests share.
import test_tabs { BrowserTab, css, open_tab }

pub fn open_volcano(title: Str = "I. Little Hiccup") -> BrowserTab {
  tab = open_tab("/")
  tab.set_frame_rate(5)
  tab.click(title)
  tab
}

// The gas that has entered, that's inside and that has escaped, as the caption gives them.
pub fn ledger(tab: BrowserTab) -> List<Int> {
  tab.texts(css("figcaption b")).filter_map(figure => figure.replace(",", "").to_int())
}

pub fn rig(tab: BrowserTab, rope: Str, trip: Int, pivot: Int, weight: Str = "nothing") {
  tab.type("Rope", rope)
  tab.type("Opens at", "{trip}")
  tab.type("Pivot", "{pivot}")
  tab.type("Counterweight", weight)
}

// How far down the page an element's transform moves it.
pub fn level_of(tab: BrowserTab, selector: Str) -> F64 {
  transform = tab.attribute(css(selector), "transform") else panic("it has no transform")
  transform.replace(")", "").split(' ').list()[1].to_float() else panic("it isn't a translation")
}
