// The roll of paper that the cork's pen writes on, and a tag for the height at which each lid
// opens.
import ../game
import ../rules/attempt { trace_length }
import ../rules/engine { highest_tag, lowest_tag }
import ../rules/mountain { gallop_line }
import ../rules/parts { Beam }
import ../rules/units { Height }
import ./hand
import ./ink { Point, line_through, translate }
import ./layout { drawn, units_per_foot }
import ./linkage { yard_level }

const nib_x = -200.0
const left: F64 = nib_x - F64(trace_length)
const seat_level = 188.0

fn level(feet: Int) -> F64 { seat_level - F64(feet) * units_per_foot }

fn tag_x(position: Int) -> F64 { 262.0 + 108.0 * F64(position) }

fn trace_path(trace: [Height]) -> Text {
  line_through(List.filled_by(trace.size, i => {
    Point(nib_x - F64(trace.size - 1 - i), seat_level - drawn(trace[i]))
  }))
}

pub view Chart() {
  live trace = game.attempt.trace

  <Roll/>
  <path class="red-line" d="M{left} {level(gallop_line)}H{tag_x(game.engine.beam_count) - 50.0}"/>
  for beam in game.engine.beams() {
    y = level(game.engine.setting(beam).tag)
    <path class="tag-line beam-{beam.name}" d="M{tag_x(Int(beam))} {y}H{left}"/>
  }
  <text class="small pale" x={tag_x(0) + 140.0} y="21">
    "Each lid opens when the pen reaches its tag"
  </text>
  <path id="trace" d={trace_path(@trace)}/>
}

view Roll() {
  live width = F64(trace_length) + 22.0

  <rect class="paper fine" x={left} y={level(104)} width={@width} height={level(-8) - level(104)}/>
  <path class="danger-zone" d="M{left} {level(104)}h{@width}V{level(gallop_line)}H{left}z"/>
  <path class="jam-zone" d="M{left} {level(0)}h{@width}V{level(-8)}H{left}z"/>
  for feet in 0..=100 by 25 {
    <path class="ruling" d="M{left} {level(feet)}h{@width}"/>
    <text class="small" x={left - 32.0} y={level(feet) + 5.0}>"{feet}"</text>
  }
  <text class="small red" x={left + 105.0} y={level(86)}>"above this line it gallops"</text>
  <text class="small pale" x={left + 260.0} y="21">
    "Height of the cork in feet, in its own hand"
  </text>
  <text class="small pale" x={left + 260.0} y={level(-20)}>"at the bottom it jams"</text>
  <Roller x={left - 7.0}/>
  <Roller x={left + @width + 7.0}/>
}

view Roller(x: F64) {
  <path class="brass fine" d="M{x - 3.0} 20h6v192h-6z"/>
  <rect class="paper" x={x - 8.0} y="28" width="16" height="176" rx="4"/>
}

pub view Tag(beam: Beam) {
  live tag = game.engine.setting(beam).tag
  live x = tag_x(Int(beam))

  <path
    class="faint"
    d="M{@x} {level(highest_tag + 12)}m-6 7l6-7l6 7m-6-7V{level(lowest_tag - 12)}m-6-7l6 7l6-7"
  />
  <g
    id="tag-{beam.name}"
    class="handle tag beam-{beam.name}"
    transform={translate(Point(@x, level(@tag)))}
    on.pointerdown={hand.grasp(:tag(beam, @tag), event)}
  >
    <rect class="reach" x="-36" y="-20" width="66" height="40"/>
    <path class="painted" d="M-54 0l14-15h86v30h-86z"/>
    <text class="letter" y="7">"{beam.letter} {@tag} ft"</text>
  </g>
}

// A quill, lashed to a boom on the yardarm.
pub view Pen() {
  <path class="bold" d="M-100 {yard_level}L{nib_x + 16.0} {seat_level - 18.0}"/>
  <g transform="translate({nib_x} {seat_level})">
    <path class="paper fine" d="M20-24q2-34 52-52q-2 16-12 24l-7 1l3 4q-12 18-36 23z"/>
    <path d="M0 0L20-24Q36-46 62-67"/>
    <path class="needle" d="M11-21l8 7M14-24l8 7"/>
    <path class="nib" d="M0 0l4-11l5 5z"/>
  </g>
}
