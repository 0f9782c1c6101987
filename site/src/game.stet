// The attempt that's on the page, and the clock that drives it.
import ./rules/attempt { Attempt }
import ./rules/units { ticks_per_second }
import ./rules/volcanoes { volcanoes }

// A hidden tab gets no frames, so a longer gap than this many milliseconds is cut short.
const longest_frame = 250.0

pub var attempt = Attempt(volcanoes[0])

task keep_time {
  var last_frame = await Window.next_frame()
  var ticks_due = 0.0
  loop {
    now = await Window.next_frame()
    ticks_due += min(now - last_frame, longest_frame) * F64(ticks_per_second) / 1000.0
    last_frame = now
    while ticks_due >= 1.0 {
      @attempt.tick()
      ticks_due -= 1.0
    }
  }
}
