// One beam at work. The cork pulls up its inner end by a rope, so its outer end goes down and hauls
// a lid open over a pulley. A rope can't push, so the lid has to close by its own weight.
import ./engine { Setting }
import ./parts { Part }
import ./units { Count, Height, foot }

pub const full_lift: Int = 40 * foot
pub type Lift = Int where 0 <= it <= full_lift

// A lid that's sinking is stretching its rope, and so closes though the rope is taut.
pub data Lid { lift: Lift = 0, is_sinking: Bool = false }

const opening_speed = 6000
const closing_speed_per_ton = 80

// The rope runs through a tackle, so the cork feels just this many thousandths of the load.
const tackle = 300

// By how many tons a lid outweighs its counterweight.
pub type Imbalance = Int where 1 <= it <= 30

pub data Lever { rope: Part?, setting: Setting, imbalance: Imbalance }

// How far the cork has risen past the point where the rope goes taut. It's negative for slack.
pub fn Lever.pull(self, height: Height) -> Int {
  // A rope goes taut as far below its tag as it can stretch.
  claim (result > 0) == (@rope is some(tied) and height + tied.give * foot > @setting.tag * foot)

  rope = @rope else return 0
  height - (@setting.tag - rope.give) * foot
}

// Turns a distance at the inner end into one at the outer end, or a force the other way.
fn Lever.magnify(self, amount: Count) -> Count { amount * (100 - @setting.pivot) / @setting.pivot }

// The lift at which the rope would hold the lid.
fn Lever.reach(self, height: Height) -> Lift { min(@magnify(max(0, @pull(height))), full_lift) }

// A closed lid sticks to its seat while the rope stretches, and then flies open. That pop is what
// lets a mountain breathe, where a smooth valve would only leak.
fn Lever.is_stuck(self, lift: Lift, height: Height) -> Bool {
  lift == 0 and height < @setting.tag * foot
}

// While the cork is below the tag, the rope can stretch far enough for an open lid to shut.
pub fn Lever.is_ajar(self, lift: Lift, height: Height) -> Bool {
  lift > 0 and height < @setting.tag * foot
}

// A lid that's left ajar in a stall sinks under its own weight, so that it can pop again.
pub fn Lever.next_lid(self, lid: Lid, height: Height, is_stalled: Bool) -> Lid {
  spec is_at_tag = height >= @setting.tag * foot
  claim if result.lift > lid.lift { @rope is not none and @pull(height) > 0 }
  claim if lid.lift == 0 and @rope?.kind == :rope { (result.lift > 0) == is_at_tag }
  claim if lid.lift > 0 and @pull(height) <= 0 { result.lift < lid.lift }

  // The rope never hauls a lid higher than the beam's two arms allow.
  claim if result.lift > lid.lift {
    result.lift * @setting.pivot <= @pull(height) * (100 - @setting.pivot)
  }

  // Only a stall starts it sinking. It goes on until it's shut, or the cork is at its tag.
  claim result.is_sinking == (lid.lift > 0 and not is_at_tag and (lid.is_sinking or is_stalled))
  claim if result.is_sinking { result.lift < lid.lift }

  // Nothing ever brings it down faster than its own weight does.
  claim lid.lift - result.lift <= @imbalance * closing_speed_per_ton

  if @is_stuck(lid.lift, height) { return Lid {} }
  fallen = max(0, lid.lift - @imbalance * closing_speed_per_ton)
  if @is_ajar(lid.lift, height) and (lid.is_sinking or is_stalled) {
    Lid { lift: fallen, is_sinking: true }
  } else {
    Lid { lift: @reach(height).clamp(fallen, lid.lift + opening_speed) }
  }
}

// The force with which the rope drags on the cork.
pub fn Lever.load(self, lift: Lift, height: Height) -> Count {
  claim if @rope is none or @pull(height) <= 0 { result == 0 }

  // A rope that's holding a lid open bears its weight, through the beam and the tackle.
  claim if 0 < lift <= @reach(height) {
    result == @imbalance * tackle * (100 - @setting.pivot) / @setting.pivot
  }

  rope = @rope else return 0
  if @reach(height) == 0 or @reach(height) < lift { return 0 }
  whole = @magnify(@imbalance * tackle)
  if @is_stuck(lift, height) { whole * @pull(height) / (rope.give * foot) } else { whole }
}
