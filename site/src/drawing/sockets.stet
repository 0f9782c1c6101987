// The spots in the drawing where a part can be put.
import ../rules/engine { Engine }
import ../rules/mountain { Mountain }
import ../rules/parts { Part, Place }
import ./ink { Point }
import ./layout { drawn }
import ./linkage { cork_top, on_side, pose_of }

const snapping_distance = 130.0

pub fn sockets(engine: Engine) -> List<Place> {
  engine.beams().flat_map(beam => [Place.inner_end(beam), Place.outer_end(beam)]) + [:cork_top]
}

pub fn spot(mountain: Mountain, place: Place) -> Point {
  match place {
    :inner_end(beam) => on_side(beam, pose_of(mountain, beam).inner + Point(16.0, -40.0))
    :outer_end(beam) => on_side(beam, pose_of(mountain, beam).outer + Point(0.0, 48.0))
    :cork_top => Point(0.0, cork_top - 38.0 - drawn(mountain.cork.height))
    :stores => panic("the stores aren't a socket")
  }
}

// Where a part goes if it's let go at this point.
pub fn landing(mountain: Mountain, part: Part, at: Point) -> Place {
  suitable = sockets(mountain.engine).filter(place => mountain.engine.accepts(part, place))
  nearest = suitable.min_by(place => spot(mountain, place).distance_to(at)) else return :stores
  if spot(mountain, nearest).distance_to(at) < snapping_distance { nearest } else { :stores }
}

// The first empty socket that suits a part, or else the first that suits it at all.
pub fn first_socket(engine: Engine, part: Part) -> Place {
  suitable = sockets(engine).filter(place => engine.accepts(part, place))
  suitable.first_where(place => engine.part_at(place) is none) else suitable.first() else :stores
}
