// Steps that the page's tests share.
import test_tabs { BrowserTab, css, open_tab }

pub fn open_volcano(title: Str = "I. Little Hiccup") -> BrowserTab {
  tab = open_tab("/")
  tab.set_frame_rate(5)
  tab.click(title)
  tab
}

// The gas that has entered, that's inside and that has escaped, as the caption gives them.
pub fn ledger(tab: BrowserTab) -> List<Int> {
  tab.texts(css("figcaption b")).filter_map(figure => figure.replace(",", "").to_int())
}
