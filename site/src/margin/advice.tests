import ../rules/engine { Edit, farthest_pivot, nearest_pivot }
import ../rules/parts { Place }
import ../rules/samples {
  answered, bound_to_launch, drawn_edits, old_unfaithful, rigged, run_for, run_to, soon_to_gallop,
  soon_to_jam, soon_to_wheeze, with_pivots_at,
}
import ../rules/units { ticks_per_second }
import ../rules/volcanoes { volcanoes }

import random

fn says_it_will_keep(attempt: Attempt) -> Bool { advice(attempt).contains("It will keep") }

// What a player would see go wrong first, by sitting and watching for five minutes.
fn first_trouble(take attempt: Attempt) -> Str? {
  for _ in 0..300 * ticks_per_second {
    attempt.tick()
    match attempt.mood() {
      :jammed => return "jam"
      :galloping => return "gallop"
      :erupted => return "launch"
      :wheezing => return "wheeze"
      else => {}
    }
  }

  none
}

// It stays near the Professor's answer, since most other engines never complete a run.
fn meddle(edit attempt: Attempt, edit rng: random.Rng) {
  beams = attempt.mountain.engine.beams()
  for beam in beams {
    rigging = copy attempt.volcano.answer[Int(beam)]
    pivot = (rigging.pivot + rng.below(11) - 7).clamp(nearest_pivot, farthest_pivot)
    attempt.apply(:slide(beam, pivot))
    attempt.apply(:move(rigging.weight, [Place.outer_end(beam), :cork_top, :stores][rng.below(3)]))
  }
}

test "whatever the player does, a taming or a promise is good for five minutes" (seed: u32) {
  set_time_limit(120s)
  var rng = random.new(seed)
  volcano = each(old_unfaithful, volcanoes[rng.below(volcanoes.size)])
  var attempt = answered(volcano)
  for _ in 0..3 {
    meddle(edit attempt, edit rng)
    for _ in 0..rng.below(120 * ticks_per_second) {
      (was_tamed, had_promised) = (attempt.was_tamed, says_it_will_keep(attempt))
      attempt.tick()
      if attempt.was_tamed and not was_tamed { expect first_trouble(attempt) is none }
      if says_it_will_keep(attempt) and not had_promised { expect first_trouble(attempt) is none }
    }
  }
}

test "each counted breath of a complete run gets the verdict that waiting would give" (seed: u32) {
  set_time_limit(120s)
  var rng = random.new(seed)
  var attempt = answered(old_unfaithful)
  var has_earned_taming = false
  for _ in 0..3 {
    meddle(edit attempt, edit rng)
    for _ in 0..rng.below(80 * ticks_per_second) {
      streak_before = attempt.breathing.streak
      attempt.tick()
      if attempt.breathing.streak > streak_before >= 3 {
        if first_trouble(attempt) is some(trouble) {
          expect advice(attempt).contains("won't keep: it will {trouble}.")
        } else {
          expect says_it_will_keep(attempt)
          has_earned_taming = true
        }
      }

      expect attempt.was_tamed == has_earned_taming
    }
  }
}

test "a press rigs the engine that was last promised, and gets the verdict that waiting would give" (
  seed: u32,
) {
  set_time_limit(120s)
  var rng = random.new(seed)
  volcano = volcanoes[rng.below(volcanoes.size)]
  var attempt = answered(volcano)
  run_to(edit attempt, 65)
  var promised = copy attempt.mountain.engine
  for _ in 0..3 {
    meddle(edit attempt, edit rng)
    for _ in 0..rng.below(30 * ticks_per_second) {
      attempt.tick()
      if says_it_will_keep(attempt) { promised = attempt.mountain.engine }
    }

    if attempt.mood() == :erupted { attempt = attempt.recorked() }
    expect attempt.can_put_back() == (attempt.mountain.engine != promised)
    if not attempt.can_put_back() { continue }
    attempt.put_back()
    expect attempt.mountain.engine == promised
    if attempt.breathing.streak < volcano.breaths {
      expect attempt.verdict is none
    } else if first_trouble(attempt) is some(trouble) {
      expect advice(attempt).contains("won't keep: it will {trouble}.")
    } else {
      expect says_it_will_keep(attempt)
    }
  }
}

fn advice_at(seconds: Int, take attempt: Attempt) -> Text {
  run_to(edit attempt, seconds)
  advice(attempt)
}

test "a warning says what to try, and doesn't send a tag up to the red line" {
  expect advice_at(65, soon_to_jam()).contains("it will jam. Raise the tags a little")
  expect advice_at(68, bound_to_launch()).contains("it will jam. Slide a pivot a little away")
  expect advice_at(70, soon_to_gallop()).contains("it will gallop. Lower the tags")
  expect advice_at(75, soon_to_wheeze()).contains("it will wheeze. Exchange two counterweights")
}

test "a feeble engine wheezes on for five minutes, and all that time the margin says what to change" {
  var attempt = with_pivots_at(45, volcanoes[2])
  run_to(edit attempt, 25)
  while attempt.mountain.ticks < 300 * ticks_per_second {
    attempt.tick()
    expect attempt.mood() == :wheezing
    expect advice(attempt)
      == "It stalls with a lid open, and only leaks. Slide a pivot toward the cork"
        + " to open its lid wider, or hang a weight to close it more slowly."
  }

  expect not attempt.was_tamed
}

test "the margin doesn't wait for a lid that the cork is holding open from above its tag" {
  var attempt = with_pivots_at(65, volcanoes[4])
  (tag, words) = each((25, "The tags are too low"), (70, "Put the tags level"))
  for change in [Edit.set_tag(:a, 25), :set_tag(:b, 25), :set_tag(:c, tag)] {
    attempt.apply(change)
  }

  run_to(edit attempt, 60)
  attempt.apply(:slide(:a, 64))
  run_for(edit attempt, 30)
  expect attempt.mood() == :wheezing and not attempt.mountain.has_lid_ajar()
  expect attempt.is_feeble() and advice(attempt).contains(words)
}

// Rigs the Professor's answer in mid-game, and tells whether the margin then blames it for a
// wheeze.
fn blames_professor(seed: u32) -> Bool {
  var rng = random.new(seed)
  volcano = volcanoes[rng.below(volcanoes.size)]
  var attempt = rigged(volcano, drawn_edits(volcano, edit rng))
  for _ in 0..rng.below(60 * ticks_per_second) { attempt.tick() }
  for change in volcano.answer_as_edits() { attempt.apply(change) }
  for _ in 0..30 * ticks_per_second {
    attempt.tick()
    if attempt.mood() == :wheezing and not advice(attempt).contains("Wait a moment") { return true }
  }

  false
}

test "the Professor's answer isn't blamed for a wheeze that it inherits" (seed: u32) {
  set_time_limit(120s)
  expect not blames_professor(seed)
}

test "the Professor's answer isn't blamed if it's rigged in a feeble pop, or stalls below its tags" {
  expect not blames_professor(each(1_814_369_129, 2_241_037_413))
}

// The cork turns back at about its highest working tag, and can't sink further than the bottom.
fn has_room_for_a_breath(attempt: Attempt) -> Bool? {
  engine = attempt.mountain.engine
  var highest: Int? = none
  for _, place in engine.places {
    if place is :inner_end(beam) { highest = max(highest else 0, engine.setting(beam).tag) }
  }

  (try highest) > attempt.volcano.depth
}

test "the tags are called too low just when they leave no room for a breath, in any mood" (
  seed: u32,
) {
  set_time_limit(120s)
  var rng = random.new(seed)
  volcano = volcanoes[rng.below(volcanoes.size)]
  var attempt = rigged(volcano, drawn_edits(volcano, edit rng))
  for _ in 0..6 {
    for beam in attempt.mountain.engine.beams() {
      attempt.apply(:set_tag(beam, volcano.depth + tag_step * (rng.below(3) - 1)))
    }

    for _ in 0..=rng.below(30) {
      words = advice(attempt)
      is_low = has_room_for_a_breath(attempt) == false
      if not is_low or attempt.verdict is not none or attempt.mood() == :erupted {
        expect not words.contains("too low")
      } else if attempt.mood() == :galloping {
        expect words == "Slide a pivot toward the cork."
      } else {
        expect words == "The tags are too low. Raise them to just under the red line."
      }

      run_for(edit attempt, 1)
    }
  }
}
