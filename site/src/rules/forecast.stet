// Finds out whether an engine will keep, by running a copy of the mountain ahead of the real one.
import ./mountain { Mountain }
import ./units { Count, ticks_per_second }

pub const keeping_time: Int = 5 * 60 * ticks_per_second

// What comes first if the engine is left alone: the end of the keeping time, a jam or a gallop.
pub type Outlook = keeps | jams | gallops

// The copy stops at its first trouble. It knows nothing of edits, so each calls for a new forecast.
pub type Forecast { pub readonly ahead: Mountain }

pub fn Forecast.new(take mountain: Mountain) -> Forecast { Forecast { ahead: mountain } }

// Does up to `effort` ticks of the work that an outlook for `mountain` would take.
pub fn Forecast.prepare(edit self, mountain: Mountain, effort: Count) {
  if @ahead.ticks <= mountain.ticks { @ahead = mountain }
  until = min(@ahead.ticks + effort, mountain.ticks + keeping_time)
  while @ahead.ticks < until and trouble(@ahead) is none { @ahead.tick(blows_rings: false) }
}

pub fn Forecast.outlook(edit self, mountain: Mountain) -> Outlook {
  @prepare(mountain, effort: keeping_time)
  trouble(@ahead) else :keeps
}

// A cork has to pass the red line on its way out, so a launch begins as a gallop.
fn trouble(mountain: Mountain) -> Outlook? {
  match mountain.cork.seating {
    :jammed => :jams
    :free if mountain.temper == 0 => none
    :free | :gone => :gallops
  }
}
