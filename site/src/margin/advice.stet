// What to try next.
import ../rules/attempt { Attempt }
import ../rules/engine { Engine, tag_step }
import ../rules/mountain { gallop_line }
import ../rules/parts { Beam }
import ../rules/trouble { Verdict }

const stall = "It stalls with a lid open, and only leaks."

const raise_the_tags = "The tags are too low. Raise them to just under the red line."

const widen_or_slow =
  "Slide a pivot toward the cork to open its lid wider, or hang a weight to close it more slowly."

// The margin always leaves room for this.
pub const longest_advice: Text = "{stall} {widen_or_slow}"

// The first row that fits is what's said.
pub fn advice(attempt: Attempt) -> Text {
  claim result.size <= longest_advice.size

  engine = attempt.mountain.engine
  match attempt.mood() {
    // A verdict or a flight is reported, whatever the rigging is like.
    _ if attempt.verdict is some(verdict) => verdict_in_words(verdict, engine)
    :erupted if attempt.ascent is some(ascent) and ascent.is_over() =>
      "It reached {ascent.altitude.with_commas()} feet. The engine is just as you left it."
    :erupted => "The cork has left the diagram."

    // In a jam, low tags come first, and then whatever pushed the cork in.
    :jammed if are_tags_too_low(attempt) => raise_the_tags
    :jammed if attempt.mountain.gas.escaped() == 0 =>
      "The ballast has pushed it in, and trouble is being stored up. Have a lid ready for the kick."
    :jammed =>
      "Vented too eagerly, and trouble is being stored up. Slide a pivot away from the cork,"
        + " or lighten a counterweight."

    // In a gallop, low tags are left alone, since a higher one would only let less gas out.
    :galloping if are_tags_too_low(attempt) => "Slide a pivot toward the cork."
    :galloping if oversight(engine) is some(text) => text
    :galloping =>
      "It will tire if the pen stays under the red line. Lower the tags, or slide a pivot"
        + " toward the cork."

    // In any other mood, a mistake in the rigging comes before the mood's own advice.
    _ if are_tags_too_low(attempt) => raise_the_tags
    _ if oversight(engine) is some(text) => text
    :wheezing if not attempt.is_feeble() =>
      "Wait a moment. A lid that's left ajar sinks shut under its own weight."
    :wheezing => "{stall} {way_to_deepen(engine)}"
    :panting if attempt.breathing.is_assisted => "Now watch a breath, and see what that has done."
    :panting if attempt.breathing.last?.grade == :hasty =>
      "Deep enough, but too hasty. Ballast on the cork would slow it."
    :panting => "Too shallow. {way_to_deepen(engine)}"
    :brooding => "Watch the pen. When it reaches a tag, that lid flies open."
    :breathing if attempt.mountain.programme is not none =>
      "Rerig as the gas changes, and then hands off. A breath that you touch doesn't count."
    :breathing => "That's it. Hands off! A breath only counts if the engine takes it unaided."
  }
}

fn verdict_in_words(verdict: Verdict, engine: Engine) -> Text {
  warning = "It breathes now, but won't keep:"
  match verdict {
    :keeps => "It will keep. You may meddle with it, of course."
    :jams if has_room_above_tags(engine) =>
      "{warning} it will jam. Raise the tags a little, or slide a pivot away from the cork."
    :jams => "{warning} it will jam. Slide a pivot a little away from the cork."
    :gallops => "{warning} it will gallop. Lower the tags, or slide a pivot toward the cork."
    :wheezes => "{warning} it will wheeze. Exchange two counterweights, or hang a different one."
  }
}

fn has_room_above_tags(engine: Engine) -> Bool {
  roped_beams(engine).all(beam => engine.setting(beam).tag + tag_step < gallop_line)
}

// The cork turns back soon after its highest tag, so it has no room to sink by a full breath.
fn are_tags_too_low(attempt: Attempt) -> Bool {
  engine = attempt.mountain.engine
  roped = roped_beams(engine)
  not roped.is_empty() and roped.all(beam => engine.setting(beam).tag <= attempt.volcano.depth)
}

fn roped_beams(engine: Engine) -> List<Beam> {
  engine.beams().filter(beam => engine.part_at(:inner_end(beam)) is not none)
}

// A mistake that can be seen in the rigging, without waiting for what it leads to.
fn oversight(engine: Engine) -> Text? {
  first = roped_beams(engine).min_by(beam => engine.setting(beam).tag)
    else return "Nothing is tied to the cork. Drag a rope from the stores to the ring marked “rope”."

  if engine.setting(first).tag < gallop_line { return none }
  "Lid {first.letter} will open too late. Drag its tag, at the top right, below the red line."
}

fn way_to_deepen(engine: Engine) -> Text {
  if engine.beams().first_where(beam => not roped_beams(engine).has(beam)) is some(idle) {
    "Beam {idle.letter} is idle, and could do with a rope."
  } else if engine.beams().any(beam => engine.setting(beam).tag != engine.setting(:a).tag) {
    "Put the tags level, so that the lids open together."
  } else {
    widen_or_slow
  }
}
