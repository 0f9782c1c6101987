// The moving parts of the engine.
import ../rules/mountain { Mountain }
import ../rules/parts { Beam, Part }
import ./hand
import ./ink { Point, line_through, translate }
import ./linkage { cork_top, frame_of, pose_of, rail_drop, side_of, wheel_radius, yard_level }
import ./things { Rope, Thing, thing_height }

const sling = 20.0

// The frame that rides on the cork, and carries the yardarm that the ropes are tied to.
pub view Gantry(ballast: Part?) {
  <path class="fine" d="M-52 240L66 316M52 240L-66 316"/>
  <path
    class="timber"
    d="M-86 403L-56 236h11L-74 401zM86 403L56 236h-11L74 401zM-70 312H70v8H-70z"
  />
  <rect class="timber" x="-176" y={yard_level - 6.0} width="352" height="12" rx="5"/>
  if ballast is some(part) {
    <Weight part={part} at={Point(0.0, cork_top - thing_height)}/>
  }
}

pub view Rig(mountain: Mountain, beam: Beam) {
  live frame = frame_of(beam)
  live pose = pose_of(mountain, beam)

  <g id="rig-{beam.name}" class="beam-{beam.name}" transform="scale({side_of(beam)} 1)">
    <Pulley wheel={@frame.wheel()} from={@pose.outer} to={@pose.lid}/>
    <g class="lid" transform={translate(@pose.lid)}><Lid/></g>
    <g class="rocker" transform="rotate({@pose.degrees.round_to(2)} {@pose.pivot.svg()})">
      <g transform={translate(@frame.along(0))}><Girder length={@frame.length}/></g>
    </g>
    if mountain.lever(beam).rope is some(part) {
      <g id="fitted-{part.name}" class="handle" on.pointerdown={hand.grasp(:part(part), event)}>
        <path class="reach" d={@pose.rope_path()}/>
        <Rope part={part} path={@pose.rope_path()}/>
      </g>
    }
    if mountain.engine.part_at(:outer_end(beam)) is some(part) {
      <path d="M{@pose.outer.svg()}v{sling}"/>
      <Weight part={part} at={@pose.outer + Point(0.0, sling)}/>
    }
    <g
      class="handle carriage"
      transform="{translate(@pose.pivot)} scale({side_of(beam)} 1)"
      on.pointerdown={hand.grasp(:pivot(beam, mountain.engine.setting(beam).pivot), event)}
    >
      <Carriage beam={beam}/>
    </g>
  </g>
}

view Weight(part: Part, at: Point) {
  <g
    id="fitted-{part.name}"
    class="handle"
    transform={translate(at)}
    on.pointerdown={hand.grasp(:part(part), event)}
  >
    <rect class="reach" x="-30" y="10" width="60" height="46"/>
    <Thing part={part}/>
  </g>
}

view Girder(length: F64) {
  <path class="timber" d="M0-6Q{length / 2.0}-24 {length}-6V6Q{length / 2.0} 24 0 6z"/>
  <path class="faint" d="M30-3Q{length / 2.0}-15 {length - 30.0}-3"/>
  <path class="faint" d="M40 4Q{length / 2.0} 14 {length - 60.0} 5"/>
  <path class="slot" d="M{length * 0.25} 0H{length * 0.65}"/>
  <circle class="painted" r="9"/>
  <circle class="painted" cx={length} r="9"/>
}

// The pivot stands on a carriage, which runs along the trestle's rail.
view Carriage(beam: Beam) {
  <rect class="reach" x="-30" width="60" height="44"/>
  <path class="arrows" d="M-33 18l-8 7l8 7M33 18l8 7l-8 7"/>
  <path class="painted" d="M-6-4h12L27 {rail_drop - 9.0}H-27z"/>
  <circle class="brass" r="8"/>
  <circle class="brass" cx="-18" cy={rail_drop - 7.0} r="7"/>
  <circle class="brass" cx="18" cy={rail_drop - 7.0} r="7"/>
  <text class="letter" y="33">{beam.letter}</text>
}

view Pulley(wheel: Point, from: Point, to: Point) {
  live rim = Point(wheel_radius, 0.0)
  live degrees = (to.y / wheel_radius).to_degrees().round_to(1)

  <path d="{line_through([from, wheel - @rim])} {line_through([wheel + @rim, to])}"/>
  <g transform="{translate(wheel)} rotate({@degrees})">
    <circle class="brass" r={wheel_radius}/>
    <circle class="paper fine" r={wheel_radius - 7.0}/>
    <path class="bold" d="M0 0V-21M0 0L20-6.5M0 0L12 17M0 0L-12 17M0 0L-20-6.5"/>
    <circle class="painted" r="6"/>
  </g>
}

view Lid() {
  <circle class="paper" cy="-29" r="5"/>
  <path class="painted" d="M-28 0v-6h5q2-19 23-19t23 19h5v6z"/>
  <path class="glint" d="M-15-9q2-8 9-10"/>
}
