// The browser's own slider, except that a finger can scroll the margin from it. The browser sets a
// slider as soon as a finger lands, so that's held back until it's clear what the finger is doing.
import browser

// A swipe may begin with a hook, so a finger has to go this many pixels before it's believed.
const deciding_distance = 15.0

// A tap may stray this many pixels.
const wobble = 4.0

type Heading = unclear | sideways | upright

// A finger or a pen, from when it lands until it's lifted or the browser takes it over to scroll.
data Stroke {
  landing: PointerEvent,
  heading: Heading = :unclear,
  held_back: Int? = none,
  may_be_tap: Bool = true,
}

// The first heading that's clear is kept, wherever the finger goes from there.
fn Stroke.reach(edit self, event: PointerEvent, distance: F64) {
  across = (event.client_x - @landing.client_x).abs()
  down = (event.client_y - @landing.client_y).abs()
  if event.id == @landing.id and @heading == :unclear and max(across, down) > distance {
    @heading = if across > down { :sideways } else { :upright }
  }
}

pub view Slider(setting: Int, on.slide: Int, ...input) {
  var stroke: Stroke? = none

  // The browser's slider also hears a finger that has no stroke, because it's scrolling.
  var is_touched = false

  fn ask_for(wanted: Int) {
    if edit @stroke is some(stroke) {
      if stroke.heading == :sideways { on.slide(wanted) } else { stroke.held_back = wanted }
    } else if not @is_touched {
      on.slide(wanted)
    }
  }

  fn touch(event: BasicEvent) {
    @is_touched = true

    // A touch that can't be canceled has landed on a margin that was still gliding, to stop it.
    if edit @stroke is some(stroke) and browser.event_of(event.handle)?.cancelable == false {
      stroke.may_be_tap = false
    }
  }

  // A tap or a short nudge sideways only acts now, since it might have become a swipe.
  fn lift(event: PointerEvent) {
    var lifted = @stroke.take() else return
    if lifted.heading != :unclear { return }
    lifted.reach(event, wobble)
    is_meant = lifted.heading == :sideways or (lifted.heading == :unclear and lifted.may_be_tap)
    if is_meant and lifted.held_back is some(wanted) { on.slide(wanted) }
  }

  <input
    type="range"
    value={setting}
    on.input={ask_for(value)}
    on.pointerdown={
      @stroke = if event.touch or event.pen { Stroke { landing: event } } else { none }
    }
    on.pointermove={if edit @stroke is some(stroke) { stroke.reach(event, deciding_distance) }}
    on.pointerup={lift(event)}
    on.pointercancel={@stroke = none}
    on.touchstart={touch(event)}
    on.touchend={@is_touched = false}
    on.touchcancel={@is_touched = false}
    ...
  />
}
