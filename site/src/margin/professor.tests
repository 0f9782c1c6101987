import ../playing { is_stamped, ledger, open_answered, open_volcano, play, rig, settings }
import ../rules/volcanoes { volcanoes }

import test_tabs { BrowserTab, becomes_true, css, wait }

test "the mountain waits while the Professor's letter is read" with test_tabs {
  tab = open_volcano("III. The Two Aunts")
  tab.click("Ask the Professor")
  expect tab.texts(css("dialog li")) == [
    "Beam A. Hawser, opening at 70 ft. Pivot at ×2.13. Piano for a counterweight.",
    "Beam B. Bell rope, opening at 70 ft. Pivot at ×2.57. Bell for a counterweight.",
  ]

  expect tab.texts(css("dialog p")) == [
    "My dear colleague, The Two Aunts is elementary.",
    "No ballast on the cork. There are other ways, but they are not mine.",
  ]

  wait(1m)
  tab.press("escape")
  expect ledger(tab) == [52_900, 52_900, 0]
  wait(1s)
  expect 52_900 < ledger(tab)[0] < 56_000
}

test "the letter tames Old Unfaithful for someone who had tried ballast" with test_tabs {
  set_time_limit(120s)
  tab = open_volcano("IV. Old Unfaithful")
  tab.click("Pause")
  tab.type("Ballast on cork", "elephant")
  tab.click("Ask the Professor")
  forbids_ballast = tab.has_text(css("dialog"), "No ballast")
  tab.click("Close")

  rig(tab, "rubber", tag: 70, pivot: 40, weight: "bell")
  tab.click("Beam B")
  rig(tab, "chain", tag: 70, pivot: 39, weight: "anvil")
  if forbids_ballast { tab.type("Ballast on cork", "nothing") }
  tab.click("Hurry")
  expect becomes_true(25s, () => is_stamped(tab))
}

fn postscript(tab: BrowserTab) -> List<Text> {
  tab.click("Ask the Professor")
  changes = tab.texts(css("#postscript strong"))
  tab.click("Close")
  changes
}

test "Old Unfaithful's letter gains a postscript as it's tamed, which wins the medal"
    with test_tabs {
  set_time_limit(120s)
  tab = open_answered(3)
  play(tab, 62.4s)
  expect postscript(tab) == []
  play(tab, 200ms)
  expect postscript(tab) == ["slide B's pivot to ×2.70", "send the bell to the stores"]

  tab.click("Invite the Society")
  play(tab, 10s)
  tab.type("Pivot", "27")
  expect settings(tab)[1] == "×2.70"
  play(tab, 50s)
  tab.click("Beam A")
  tab.type("Counterweight", "nothing")
  play(tab, 60s)
  expect tab.texts(css(".medalled")) == ["IV"]
}

test "a postscript puts each change into words, in order" {
  expect instructions(volcanoes[0].postscript.after_surge) == "change nothing"
  expect instructions(volcanoes[4].postscript.at_surge)
    == "hang the whale on C in exchange for what's there, and slide B's pivot to ×2.23"
  expect instructions(volcanoes[5].postscript.at_surge) == "stand the anvil on the cork"
}
