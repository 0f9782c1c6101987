// The cork's journey up through the notebook, and the page where it's written down.
import ../rules/ascent { Ascent }
import ../rules/parts { Part }
import ./apparatus { Gantry }
import ./chart { Pen }
import ./ink { Point, line_through, scatter }
import ./layout { page_height }
import ./old_notes { Experiment, OldNote }
import ./stopper { Cork }

const page_pitch: F64 = page_height + 40.0

// How far up the notebook the view has followed the cork.
pub fn distance_flown(ascent: Ascent) -> F64 {
  ascent.progress() * F64(ascent.pages() + 1) * page_pitch
}

table citation(altitude: Int) -> Str {
  0..=15_999      => "Some geese have complained."
  16_000..=29_999 => "Mont Blanc has been informed."
  30_000..=59_999 => "No mountain has been so high."
  else            => "The Astronomer Royal has named it."
}

pub view EarlierPages(ascent: Ascent, volcano_name: Str) {
  for i in 0..=ascent.pages() {
    top = -F64(i + 1) * page_pitch
    <g class="old-page" transform="translate(0 {top})">
      <rect
        class="sheet"
        x="-735"
        width="1470"
        height={page_height}
        transform="rotate({scatter(i + 3)})"
      />
      <Rip tip={rip_tip(ascent, top)}/>
      if i < ascent.pages() {
        <OldNote experiment={Experiment.all[i]}/>
      } else {
        <Certificate ascent={ascent} volcano_name={volcano_name}/>
      }
    </g>
  }
}

fn rip_tip(ascent: Ascent, page_top: F64) -> F64 {
  (380.0 - distance_flown(ascent) - page_top).clamp(-300.0, page_height)
}

// The tear that the cork leaves, from the foot of a page up to `tip`.
view Rip(tip: F64) {
  <path class="rip" d={line_through(torn_edge(tip, -1) + torn_edge(tip, 1).reversed())}/>
}

fn torn_edge(tip: F64, side: Int) -> List<Point> {
  var edge = List<Point>()
  for i in 0..=36 {
    y = page_height - F64(i) * 30.0
    if y <= tip { break }
    width = 62.0 + F64(i % 2) * 20.0 + 16.0 * scatter(i + 50 * side)
    edge.push(Point(F64(side) * width * min(1.0, (y - tip) / 200.0), y))
  }

  edge
}

view Certificate(ascent: Ascent, volcano_name: Str) {
  <text class="huge" x="-420" y="420">"Be it recorded"</text>
  <text class="large" x="-420" y="500">"that the cork of"</text>
  <text class="large" x="-420" y="555">{volcano_name}</text>
  <text class="large" x="-420" y="610">"did this day attain"</text>
  if ascent.is_over() {
    <g id="altitude">
      <text class="huge red" x="430" y="480">"{ascent.altitude.with_commas()} feet"</text>
      <path d="M240 505q190-10 380 0M280 514q150-8 300 0"/>
      <text class="large" x="430" y="590">{citation(ascent.altitude)}</text>
      <path class="tile" d="M404 770l-22 120l30-18l20 26zM436 770l8 128l20-26l30 16z"/>
      <circle class="seal" cx="430" cy="750" r="62"/>
      <circle class="glint" cx="430" cy="750" r="47"/>
      <text class="letter" x="430" y="757">"NOTED"</text>
    </g>
  }
}

// The cork stays in view while the pages go by.
pub view FlyingCork(ascent: Ascent, ballast: Part?) {
  live leap = 1.0 - (-F64(ascent.ticks) / 8.0).exp()
  live y = -150.0 - 110.0 * @leap + 230.0 * min(1.0, ascent.progress() * 4.0)
  live sway = 7.0 * (F64(ascent.ticks) / 45.0).sin_full_range() * (1.0 - ascent.progress())

  <g transform="translate(0 {@y.round_to(1)}) rotate({@sway.round_to(2)} 0 500)">
    <Pen/>
    <Gantry ballast={ballast}/>
    <Cork/>
  </g>
  if distance_flown(ascent) > page_height / 2.0 and not ascent.is_over() {
    <rect class="paper bold" x="-135" y="935" width="270" height="76" rx="8"/>
    <text id="altimeter" class="alarm" y="986">"{ascent.feet_so_far().with_commas()} ft"</text>
  }
}
