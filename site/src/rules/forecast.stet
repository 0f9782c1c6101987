// Finds out whether an engine will keep, by running a copy of the mountain ahead of the real one.
import ./mountain { Mountain, stay_alike }
import ./trouble { Verdict, trouble_in }
import ./units { Count, ticks_per_second }

pub const keeping_time: Int = 5 * 60 * ticks_per_second

// The next three functions are what trouble.stet is checked against, so they mustn't use its table
// or `trouble_in`.

// It isn't jammed or galloping, and it still has its cork.
pub spec fn is_calm(mountain: Mountain) -> Bool {
  mountain.cork.seating == :free and mountain.temper == 0
}

// It isn't stalled either, and no lid is still sinking from a stall.
spec fn is_untroubled(mountain: Mountain) -> Bool {
  is_calm(mountain) and not mountain.is_stalled() and not mountain.has_lid_sinking()
}

// This is what someone would find by watching the mountain itself for so many ticks.
pub spec fn comes_true(verdict: Verdict, mountain: Mountain, ticks: Int) -> Bool {
  decreases ticks

  if mountain.cork.seating == :jammed { return verdict == :jams }
  if not is_calm(mountain) { return verdict == :gallops }
  if not is_untroubled(mountain) { return verdict == :wheezes }
  if ticks <= 0 { return verdict == :keeps }
  every next: Mountain {
    if next.follows(mountain) { comes_true(verdict, next, ticks - 1) }
  }
}

// The mountain will be untroubled until it catches up with `ahead`, and will then be like it.
spec fn leads_to(mountain: Mountain, ahead: Mountain, ticks: Int) -> Bool {
  decreases ticks

  if ticks <= 0 { return mountain.is_like(ahead) }
  is_untroubled(mountain) and every next: Mountain {
    if next.follows(mountain) { leads_to(next, ahead, ticks - 1) }
  }
}

// The copy stops at its first trouble. It knows nothing of edits, so each calls for a new forecast.
pub type Forecast { pub readonly ahead: Mountain }

pub fn Forecast.new(take mountain: Mountain) -> Forecast { Forecast { ahead: mountain } }

// The copy is this mountain's own future, unless it has fallen behind and so won't be used.
pub spec fn Forecast.is_for(self, mountain: Mountain) -> Bool {
  lead = @ahead.ticks - mountain.ticks
  lead <= 0 or (lead <= keeping_time and leads_to(mountain, @ahead, lead))
}

// Does up to `effort` ticks of the work that a verdict for `mountain` would take.
pub fn Forecast.prepare(edit self, mountain: Mountain, effort: Count) {
  proved require @is_for(mountain)
  claim leads_to(mountain, @ahead, @ahead.ticks - mountain.ticks) and @is_for(mountain)

  // It does no more than it's asked to, and only stops short of that at trouble.
  spec goal = min(max(old @ahead.ticks, mountain.ticks) + effort, mountain.ticks + keeping_time)
  claim mountain.ticks <= @ahead.ticks <= goal
    and (@ahead.ticks == goal or not is_untroubled(@ahead))

  if @ahead.ticks <= mountain.ticks { @ahead = mountain }
  until = min(@ahead.ticks + effort, mountain.ticks + keeping_time)
  while @ahead.ticks < until and trouble_in(@ahead) is none {
    // At every step, the copy is still the mountain's own future.
    invariant leads_to(mountain, @ahead, @ahead.ticks - mountain.ticks)

    spec before = @ahead
    @ahead.tick(blows_rings: false)
    proof leads_further(mountain, before, @ahead, before.ticks - mountain.ticks)
  }
}

pub fn Forecast.verdict(edit self, mountain: Mountain) -> Verdict {
  proved require @is_for(mountain)
  claim @is_for(mountain)
  claim comes_true(result, mountain, 5 * 60 * ticks_per_second)

  @prepare(mountain, effort: keeping_time)
  verdict = trouble_in(@ahead)?.verdict else :keeps
  proof comes_true_earlier(verdict, mountain, @ahead, @ahead.ticks - mountain.ticks, keeping_time)
  verdict
}

// An untroubled copy can be run on by a tick, and is still the mountain's future.
proof fn leads_further(mountain: Mountain, ahead: Mountain, further: Mountain, lead: Int) {
  require lead >= 0, leads_to(mountain, ahead, lead), is_untroubled(ahead), further.follows(ahead)
  decreases lead
  claim leads_to(mountain, further, lead + 1)

  prove every next: Mountain {
    if next.follows(mountain) { leads_to(next, further, lead) }
  } by {
    if lead == 0 {
      stay_alike(mountain, ahead, next, further)
    } else {
      leads_further(next, ahead, further, lead - 1)
    }
  }
}

// What's true of the copy for the rest of the time is true of the mountain for all of it.
proof fn comes_true_earlier(
  verdict: Verdict,
  mountain: Mountain,
  ahead: Mountain,
  lead: Int,
  ticks: Int,
) {
  require 0 <= lead <= ticks,
    leads_to(mountain, ahead, lead),
    comes_true(verdict, ahead, ticks - lead)
  decreases lead
  claim comes_true(verdict, mountain, ticks)

  if lead > 0 {
    prove every next: Mountain {
      if next.follows(mountain) { comes_true(verdict, next, ticks - 1) }
    } by {
      comes_true_earlier(verdict, next, ahead, lead - 1, ticks - 1)
    }
  }
}
