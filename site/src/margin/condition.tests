import ../playing {
  advice_on, breath_figures, last_one, open_answered, open_doomed_volcano, open_volcano, play, rig,
  settings,
}
import ../rules/attempt { Attempt }
import ../rules/parts { Part }
import ../rules/samples { drawn_edits, run_to, time_when, with_pivots_at }
import ../rules/volcanoes { volcanoes }

import random
import test_tabs { BrowserTab, becomes_true, css, wait }

with test_tabs

fn comes_to(tab: BrowserTab, words: Str) -> Bool {
  becomes_true(45s, () => tab.has_text(css(".condition"), words))
}

test "doing just what the margin says tames the first volcano" {
  set_time_limit(120s)
  tab = open_volcano()
  expect breath_figures(tab) == ["at least 30 ft and 5 s", "none yet", "0 of 3"]
  expect comes_to(tab, "Drag a rope")
  tab.type("Rope", "bell_rope")
  expect comes_to(tab, "Lid A will open too late")
  tab.type("Opens at", "70")
  expect comes_to(tab, "Slide a pivot toward the cork")
  tab.type("Pivot", "40")
  expect comes_to(tab, "Hands off!")
  expect comes_to(tab, "2 of 3") and tab.count(css(".blown")) == 2
  expect comes_to(tab, "It will keep.") and tab.has_text(css(".condition"), "3 of 3")
}

test "the margin's verdict is on the engine as it stands, but a taming stays earned" {
  set_time_limit(120s)
  tab = open_doomed_volcano()
  rewards = css("#stamp, .onward, nav .tamed")
  wait(70s)
  expect tab.count(css(".condition.doomed")) == 1
  expect advice_on(tab)
    == "It breathes now, but won't keep: it will jam. Slide a pivot a little away from the cork."

  rig(tab, "chain", tag: 70, pivot: 39, weight: "anvil")
  tab.click("Beam A")
  tab.type("Pivot", "40")
  expect advice_on(tab).contains("Hands off!") and tab.has_text(css(".condition"), "4 of 4")
  wait(18s)
  expect tab.count(rewards) == 0
  wait(1s)
  expect advice_on(tab).contains("It will keep.") and tab.count(rewards) == 3
  expect tab.count(css(".condition.doomed")) == 0

  tab.type("Pivot", "29")
  expect advice_on(tab).contains("Hands off!") and tab.count(rewards) == 3
}

test "venting late is called a gallop" {
  tab = open_volcano()
  rig(tab, "bell_rope", tag: 85, pivot: 55)
  expect comes_to(tab, "The mountain gallops!")
}

test "a jam gives at the pressure that's written beside it" {
  set_time_limit(120s)
  tab = open_volcano()
  rig(tab, "bell_rope", tag: 35, pivot: 30)
  expect comes_to(tab, "Vented too eagerly")
  expect tab.is_visible("gives at 100 tons")
  expect becomes_true(30s, () => tab.texts(css("#pressure")) is ["98 tons"] | ["99 tons"])
  expect tab.is_visible("JAMMED")
  expect becomes_true(1s, () => not tab.is_visible("JAMMED"))
}

test "with two beams, it points out an idle one, and then uneven tags" {
  tab = open_volcano("III. The Two Aunts")
  rig(tab, "hawser", tag: 45, pivot: 40)
  expect comes_to(tab, "Beam B is idle")
  tab.click("Beam B")
  tab.type("Rope", "bell_rope")
  expect comes_to(tab, "Put the tags level")
}

test "a breath that's just too quick isn't rounded up to five seconds" {
  expect measurements(Breath { depth: 41, ticks: 499, grade: :hasty }) == "41 ft in 4.9 s"
}

test "a jam before any venting is blamed on the ballast" {
  tab = open_volcano("II. Mount Grumble")
  tab.type("Ballast on cork", "whale")
  expect comes_to(tab, "The ballast has pushed it in")
}

test "the Aunts are told to slide their pivots, and that alone ends their wheeze" {
  set_time_limit(120s)
  tab = open_volcano("III. The Two Aunts")
  tab.click("Pause")
  rig(tab, "hawser", tag: 70, pivot: 45, weight: "piano")
  tab.click("Beam B")
  rig(tab, "bell_rope", tag: 70, pivot: 45, weight: "bell")
  tab.click("Hurry")
  wait(20s)
  tab.click("Pause")
  expect tab.is_visible("The mountain wheezes")
  expect advice_on(tab).contains("Slide a pivot toward the cork")
  expect last_one(tab) == "stalled"

  tab.type("Pivot", "28")
  tab.click("Beam A")
  tab.type("Pivot", "32")
  tab.click("Run")
  expect comes_to(tab, "A lid that's left ajar sinks shut under its own weight.")
  expect comes_to(tab, "It will keep.")
}

test "the last breath reads as stalled all through a feeble wheeze, and until one is measured" {
  var attempt = with_pivots_at(45, volcanoes[2])
  run_to(edit attempt, 25)
  while attempt.mountain.ticks < 120 * ticks_per_second {
    attempt.tick()
    expect attempt.mood() == :wheezing and last_breath(attempt.breathing) == "stalled"
  }

  for change in volcanoes[2].answer_as_edits() { attempt.apply(change) }
  _ = time_when(edit attempt, it => last_breath(it.breathing) != "stalled")
  expect last_breath(attempt.breathing).contains(" ft in ")
}

test "a breath that's lost to a gallop isn't said to have stalled" {
  var attempt = with_pivots_at(45, volcanoes[2])
  run_to(edit attempt, 25)
  for rope in [Part.hawser, Part.bell_rope] { attempt.apply(:move(rope, :stores)) }
  _ = time_when(edit attempt, it => it.mood() == :galloping)
  expect last_breath(attempt.breathing) == "galloped"
}

const raise_the_tags = "The tags are too low. Raise them to just under the red line."

test "a tag that's too low is pointed out at once, and still in a wheeze or a jam" {
  set_time_limit(120s)
  (pivot, time, state) = each((55, 60s, "The mountain wheezes"), (45, 15s, "The cork has jammed"))
  tab = open_volcano()
  tab.click("Pause")
  rig(tab, "bell_rope", tag: 35, pivot: pivot, weight: "anvil")
  expect advice_on(tab) == "Watch the pen. When it reaches a tag, that lid flies open."
  tab.type("Opens at", "30")
  expect advice_on(tab) == raise_the_tags
  play(tab, time)
  expect tab.is_visible(state) and advice_on(tab) == raise_the_tags
}

test "one tag that's high enough will do, provided that its beam has a rope" {
  tab = open_answered(5)
  for beam in ["Beam A", "Beam B", "Beam C", "Beam D"] {
    tab.click(beam)
    tab.type("Opens at", "50")
  }

  expect advice_on(tab) == raise_the_tags
  tab.type("Opens at", "55")
  expect advice_on(tab) != raise_the_tags
  tab.type("Rope", "nothing")
  expect advice_on(tab) == raise_the_tags
}

test "in a gallop, tags that are too low are neither lowered nor raised" {
  tab = open_volcano()
  tab.click("Pause")
  play(tab, 19s)
  expect last_one(tab) == "galloped"
  tab.type("Rope", "bell_rope")
  tab.type("Opens at", "30")
  expect tab.is_visible("The mountain gallops!")
  expect advice_on(tab) == "Slide a pivot toward the cork."
}

test "a gallop's own advice waits until there's a rope, with its tag under the red line" {
  tab = open_volcano()
  tab.click("Pause")
  play(tab, 19s)
  expect tab.is_visible("The mountain gallops!")
  expect advice_on(tab).starts_with("Nothing is tied to the cork.")
  tab.type("Rope", "bell_rope")
  expect advice_on(tab).starts_with("Lid A will open too late.")
  tab.type("Opens at", "70")
  expect advice_on(tab)
    == "It will tire if the pen stays under the red line. Lower the tags, or slide a pivot"
      + " toward the cork."
}

test "a mountain that pants is called too shallow, until an edit gives it a breath to watch" {
  set_time_limit(120s)
  tab = open_volcano()
  tab.click("Pause")
  rig(tab, "bell_rope", tag: 65, pivot: 52, weight: "anvil")
  play(tab, 60s)
  expect settings(tab) == ["65 ft", "×0.92"]
  expect tab.is_visible("The mountain pants") and last_one(tab) == "20 ft in 5.5 s"
  expect advice_on(tab)
    == "Too shallow. Slide a pivot toward the cork to open its lid wider, or hang a weight"
      + " to close it more slowly."
  tab.type("Pivot", "42")
  expect settings(tab) == ["65 ft", "×1.38"]
  expect advice_on(tab) == "Now watch a breath, and see what that has done."
}

test "the last breath reads as jammed from a jam until the next is measured" {
  set_time_limit(120s)
  tab = open_answered(0)
  play(tab, 1s)
  expect last_one(tab) == "none yet"
  play(tab, 59s)
  tab.type("Pivot", "25")
  play(tab, 4s)
  tab.click("Put it back")
  play(tab, 1s)
  expect last_one(tab) == "39 ft in 8.5 s"
  for second in 66..=79 {
    play(tab, 1s)
    expect last_one(tab) == "jammed" and tab.is_visible("The cork has jammed") == (second < 74)
  }

  play(tab, 2s)
  expect last_one(tab) == "40 ft in 6.0 s"
}

test "the last one is always the latest breath or trouble, and none yet only before any" (
  seed: u32,
) {
  set_time_limit(120s)
  var rng = random.new(seed)
  volcano = volcanoes[rng.below(volcanoes.size)]
  var attempt = Attempt(volcano)
  var latest = "none yet"
  for _ in 0..3 {
    for change in drawn_edits(volcano, edit rng) { attempt.apply(change) }
    for _ in 0..rng.below(40 * ticks_per_second) {
      attempt.tick()
      match attempt.mood() {
        :erupted => return
        :jammed => latest = "jammed"
        :galloping => latest = "galloped"
        :wheezing if attempt.mountain.is_stalled() => latest = "stalled"
        else => if attempt.breathing.last is some(breath) { latest = measurements(breath) }
      }

      expect last_breath(attempt.breathing) == latest
    }
  }
}
