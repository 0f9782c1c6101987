import ../playing { ledger, open_answered, open_inspected, play }

import test_tabs { BrowserTab, css, open_tab }

with test_tabs

fn reading(tab: BrowserTab) -> List<Text> { tab.texts(css("#meter :is(.figure, .words)")) }

test "Old Unfaithful's tides can be read" {
  set_time_limit(120s)
  tab = open_answered(3)
  play(tab, 36s)
  expect reading(tab) == ["24,000", "entering, above average"]
  play(tab, 6s)
  expect reading(tab) == ["15,000", "entering, at the average"]
  play(tab, 6s)
  expect reading(tab) == ["6,000", "entering, below average"]
}

test "the meter follows an inspection, and agrees with the caption" {
  set_time_limit(120s)
  tab = open_inspected(0)
  for (seconds, flow, words) in [
    (10, 11_000, "at the average"),
    (50, 33_000, "above average"),
    (10, 11_000, "at the average"),
    (50, 5500, "below average"),
    (1, 11_000, "at the average"),
  ] {
    expect reading(tab) == [flow.with_commas(), "entering, {words}"]
    entered = ledger(tab)[0]
    play(tab, 1s * seconds)
    expect ledger(tab)[0] - entered == flow * seconds
  }
}

test "it's there on the opening screen, and while a mountain is waking" {
  tab = open_tab("/")
  expect reading(tab) == ["33,000", "entering, above average"]
  tab.click("II. Mount Grumble")
  expect reading(tab) == ["1,200", "entering, below average"]
}
