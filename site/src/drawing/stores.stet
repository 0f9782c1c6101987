// The parts supplied. One that's in use leaves its ghost behind.
import ../game
import ./hand
import ./ink { translate }
import ./layout { peg, stores_top }
import ./things { Thing }

pub view Stores() {
  live supplied = game.attempt.volcano.supplied

  <text class="heading" x={peg(0, @supplied.size).x - 122.0} y={stores_top + 52.0}>"Stores"</text>
  for i, part in @supplied key part {
    <g
      id="stored-{part.name}"
      class="handle stored"
      class.in-use={game.engine.places.get(part) != :stores}
      transform={translate(peg(i, @supplied.size))}
      on.pointerdown={hand.grasp(:part(part), event)}
    >
      <rect class="reach" x="-45" y="10" width="90" height="85"/>
      <Thing part={part}/>
      <text y="90">{part.label}</text>
      <text class="small pale" y="109">{part.detail()}</text>
    </g>
  }
}
