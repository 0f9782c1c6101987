// Reads the cork's rise and fall as breaths, and grades each one.
import ./trouble { Setback }
import ./units { Count, Height, foot, ticks_per_second }

pub const shortest_breath: Int = 5 * ticks_per_second

// A smaller reversal than this is just a tremor.
const turning_distance: Int = 3 * foot

pub type Grade = full | shallow | hasty

// A breath runs from one low point to the next. Its depth is how many feet the cork sank.
pub data Breath { depth: Int, ticks: Count, grade: Grade }

pub type Breathing {
  wanted_depth: Count,
  pub readonly last: Breath? = none,
  pub readonly streak: Count = 0,

  // The latest setback. If there's no last breath, it was lost to this.
  pub readonly setback: Setback? = none,

  // The rest is about the breath that's under way. It has no trough until the cork turns down.
  pub readonly is_assisted: Bool = false,
  is_spoiled: Bool = false,
  ticks: Count = 0,
  peak: Height = 0,
  trough: Height? = none,
}

pub fn Breathing.new(wanted_depth: Count) -> Breathing { Breathing { wanted_depth } }

// A breath in which the engine was touched earns nothing, so nobody can pump the levers by hand.
pub fn Breathing.assist(edit self) { @is_assisted = true }

pub fn Breathing.spoil(edit self, setback: Setback) {
  @is_spoiled = true
  @setback = setback
  @last = none
  @streak = 0
}

pub fn Breathing.observe(edit self, height: Height) {
  claim if @streak > old @streak {
    @streak == old @streak + 1
      and not old @is_assisted
      and not old @is_spoiled
      and @last is some(breath)
      and breath.depth >= @wanted_depth
      and breath.ticks >= 5 * ticks_per_second
  }

  @ticks += 1
  if @trough is some(trough) {
    @trough = min(trough, height)
    if height > trough + turning_distance { @finish((@peak - trough) / foot) }
  } else {
    @peak = max(@peak, height)
    if height < @peak - turning_distance { @trough = height }
  }
}

fn Breathing.finish(edit self, depth: Int) {
  if not @is_spoiled {
    grade = @grade(depth)
    @last = Breath { depth, ticks: @ticks, grade }
    if grade != :full { @streak = 0 } else if not @is_assisted { @streak += 1 }
  }

  self = Breathing { wanted_depth: @wanted_depth, last: @last, streak: @streak, setback: @setback }
}

fn Breathing.grade(self, depth: Int) -> Grade {
  if depth < @wanted_depth { :shallow } else if @ticks < shortest_breath { :hasty } else { :full }
}
