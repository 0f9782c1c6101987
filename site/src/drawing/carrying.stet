// The rings that mark where parts go, and the part that's being carried to one.
import ../rules/mountain { Mountain }
import ../rules/parts { Place }
import ./hand
import ./ink { Point, translate }
import ./sockets { landing, sockets, spot }
import ./things { Thing, thing_height }

table invitation(place: Place) -> Str {
  :inner_end(_) => "rope"
  :outer_end(_) => "weight"
  :cork_top     => "ballast"
  :stores       => "stores"
}

pub view Vacancies(mountain: Mountain) {
  for i, place in sockets(mountain.engine) key i {
    if mountain.engine.part_at(place) is none {
      <g class="vacancy" transform={translate(spot(mountain, place))}>
        <circle r="30"/>
        <text class="small pale" y="5">{invitation(place)}</text>
      </g>
    }
  }
}

pub view Carried(mountain: Mountain) {
  if hand.carried is some(part) and hand.grip is some(grip) {
    <g id="carried">
      for i, place in sockets(mountain.engine) key i {
        if mountain.engine.accepts(part, place) {
          <circle
            class="target"
            class.nearest={place == landing(mountain, part, grip.at)}
            transform={translate(spot(mountain, place))}
            r="52"
          />
        }
      }
      <g transform={translate(grip.at - Point(0.0, thing_height / 2.0))}><Thing part={part}/></g>
    </g>
  }
}
