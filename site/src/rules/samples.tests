// Attempts that several tests start from, and a way to run them on.
import ./attempt { Attempt }
import ./engine { Edit, Pivot, TagHeight, farthest_pivot, nearest_pivot, tag_step }
import ./parts { Beam, Part, Place }
import ./units { Count, ticks_per_second }
import ./volcanoes { Volcano, volcanoes }

import random

pub const old_unfaithful: Volcano = volcanoes[3]

pub fn rigged(volcano: Volcano, changes: [Edit]) -> Attempt {
  var attempt = Attempt(volcano)
  for change in changes { attempt.apply(change) }
  attempt
}

// The Professor's answer, rigged before the clock starts.
pub fn answered(volcano: Volcano) -> Attempt { rigged(volcano, volcano.answer_as_edits()) }

pub fn answered_for_a_minute(volcano: Volcano) -> Attempt {
  var attempt = answered(volcano)
  run_to(edit attempt, 60)
  attempt
}

// The Professor's answer, with the Society invited after a minute.
pub fn inspected(volcano: Volcano) -> Attempt {
  var attempt = answered_for_a_minute(volcano)
  attempt.invite()
  attempt
}

pub fn fitting(
  beam: Beam,
  rope: Part,
  tag: TagHeight,
  pivot: Pivot,
  weight: Part? = none,
) -> List<Edit> {
  var changes: List<Edit> = [
    :move(rope, :inner_end(beam)),
    :set_tag(beam, tag),
    :slide(beam, pivot),
  ]
  if weight is some(part) { changes.push(:move(part, :outer_end(beam))) }
  changes
}

// Old Unfaithful completes its run at 63 seconds, and jams at 70.5.
pub fn soon_to_jam() -> Attempt {
  rigged(
    old_unfaithful,
    fitting(:a, :rubber, tag: 60, pivot: 29)
      + fitting(:b, :chain, tag: 60, pivot: 45, weight: :anvil),
  )
}

// Makes Old Unfaithful's doomed engine, from a bare one or from the Professor's answer.
pub const doomed_edits: List<Edit> = fitting(:a, :rubber, tag: 70, pivot: 36, weight: :bell)
  + fitting(:b, :chain, tag: 70, pivot: 41)
  + [Edit.move(:anvil, :stores)]

// Old Unfaithful completes its run, jams, and throws its cork at 254 seconds.
pub fn bound_to_launch() -> Attempt { rigged(old_unfaithful, doomed_edits) }

// Old Unfaithful completes its run at 64 seconds, and breathes on until it jams at 384.
pub fn slow_to_jam() -> Attempt {
  rigged(
    old_unfaithful,
    fitting(:a, :rubber, tag: 70, pivot: 35)
      + fitting(:b, :chain, tag: 70, pivot: 32, weight: :elephant),
  )
}

// Old Unfaithful completes its run at 69 seconds, and gallops at 133.
pub fn soon_to_gallop() -> Attempt {
  rigged(
    old_unfaithful,
    fitting(:a, :chain, tag: 80, pivot: 48)
      + fitting(:b, :rubber, tag: 70, pivot: 41, weight: :elephant),
  )
}

// Her Immensity is tamed, has two counterweights exchanged at 65 seconds, and wheezes at 88.
pub fn soon_to_wheeze() -> Attempt {
  var attempt = answered(volcanoes[5])
  run_to(edit attempt, 65)
  attempt.apply(:move(:elephant, :outer_end(:a)))
  attempt
}

// The Professor's answer, but with every pivot in one place.
pub fn with_pivots_at(pivot: Pivot, volcano: Volcano) -> Attempt {
  var attempt = answered(volcano)
  for beam in attempt.mountain.engine.beams() { attempt.apply(:slide(beam, pivot)) }
  attempt
}

// Edits that make any engine whose tags are under the red line. They favor ropes that are tied on
// and tags that are level, since most other engines just throw the cork.
pub fn drawn_edits(volcano: Volcano, edit rng: random.Rng) -> List<Edit> {
  var changes = volcano.answer_as_edits()
  beams = Beam.all[..volcano.answer.size]
  for _ in 0..rng.below(6) {
    beam = beams[rng.below(beams.size)]
    place = [Place.inner_end(beam), :outer_end(beam), :cork_top, :stores][rng.below(4)]
    changes.push(:move(volcano.supplied[rng.below(volcano.supplied.size)], place))
  }

  var tag: TagHeight = 70
  for beam in beams {
    if rng.below(2) == 0 { tag = 70 - rng.below(10) * tag_step }
    changes.push(:set_tag(beam, tag))
    changes.push(:slide(beam, nearest_pivot + rng.below(farthest_pivot - nearest_pivot + 1)))
  }

  changes
}

// Runs on until the mountain's clock shows this many seconds.
pub fn run_to(edit attempt: Attempt, seconds: Count) {
  while attempt.mountain.ticks < seconds * ticks_per_second { attempt.tick() }
}

pub fn run_for(edit attempt: Attempt, seconds: Count) {
  for _ in 0..seconds * ticks_per_second { attempt.tick() }
}

// Runs on until something happens, and returns the mountain's time to the nearest tenth of a
// second.
pub fn time_when(edit attempt: Attempt, happens: fn(Attempt) -> Bool) -> Text {
  for _ in 0..600 * ticks_per_second {
    if happens(attempt) {
      tenths = (attempt.mountain.ticks * 10 + ticks_per_second / 2) / ticks_per_second
      return "{tenths / 10}.{tenths % 10}"
    }

    attempt.tick()
  }

  "not in ten minutes"
}
