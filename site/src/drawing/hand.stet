// What the pointer is holding. A pivot or a tag acts as it moves, but a part stays at work where it
// was until it's dropped, so a drag that's interrupted can't lose it.
import ../game
import ../rules/engine {
  Pivot, TagHeight, farthest_pivot, highest_tag, lowest_tag, nearest_pivot, tag_step,
}
import ../rules/parts { Beam, Part, Place }
import ./ink { Point }
import ./layout { page_width, units_per_foot }
import ./linkage { frame_of, side_of }
import ./sockets { first_socket, landing }

import page

// A press that strays less than this is a click.
const click_distance = 14.0

// A pivot and a tag each remember their setting when they were grasped.
pub type Handle = part(Part) | pivot(Beam, Pivot) | tag(Beam, TagHeight)

pub data Grip { handle: Handle, pointer: Int, from: Point, at: Point, has_moved: Bool = false }

pub var grip: Grip? = none

pub live carried: Part? = match @grip {
  some(Grip { handle: :part(part), has_moved: true, .. }) => part
  else => none
}

pub fn grasp(handle: Handle, event: PointerEvent) {
  if event.button != 0 or @grip is not none { return }
  at = position(event) else return
  @grip = Grip { handle, pointer: event.id, from: at, at }
}

pub fn follow(event: PointerEvent) {
  if edit @grip is some(grip) and grip.pointer == event.id {
    grip.at = position(event) else return
    if grip.at.distance_to(grip.from) > click_distance { grip.has_moved = true }
    adjust(grip.handle, grip.at - grip.from)
  }
}

pub fn release(event: PointerEvent) {
  held = @grip else return
  if held.pointer != event.id { return }
  @grip = none
  if held.handle is :part(part) and destination(part, held) is some(place) {
    game.apply(:move(part, place))
  }
}

pub fn cancel() { @grip = none }

task cancel_on_leaving {
  loop {
    await Window.wait_for(["blur"])
    cancel()
  }
}

// In the middle of a drag, the cork may go, or the keyboard may turn the page.
task cancel_on_upheaval {
  restart on game.is_exhibition, game.attempt.volcano.numeral, game.has_erupted

  cancel()
}

fn adjust(handle: Handle, moved: Point) {
  match handle {
    :part(_) => {}
    :pivot(beam, pivot) => {
      steps = whole(moved.x * side_of(beam) * 100.0 / frame_of(beam).length)
      game.apply(:slide(beam, (pivot + steps).clamp(nearest_pivot, farthest_pivot)))
    }
    :tag(beam, tag) => {
      steps = whole(-moved.y / units_per_foot / F64(tag_step))
      game.apply(:set_tag(beam, (tag + steps * tag_step).clamp(lowest_tag, highest_tag)))
    }
  }
}

fn destination(part: Part, held: Grip) -> Place? {
  if held.has_moved { return landing(game.attempt.mountain, part, held.at) }
  if game.engine.places.get(part) == :stores { first_socket(game.engine, part) } else { none }
}

fn whole(steps: F64) -> Int { steps.round().to_int_clamped(-100, 100) }

fn position(event: PointerEvent) -> Point? {
  box = try page.rect("#drawing")
  from_corner = Point(event.client_x - box.x, event.client_y - box.y) * (page_width / box.width)
  from_corner - Point(page_width / 2.0, 0.0)
}
