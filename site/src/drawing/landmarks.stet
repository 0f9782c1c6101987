// Each mountain's landmark. Five stand on the left flank, where a fourth beam would be built. Her
// Immensity has that beam, so hers is carved in the rock.
import ./ink { Point, translate }
import ./layout { ground_at }

const site_x = -430.0

// `rank` is the volcano's position, from 0.
pub view Landmark(rank: Int) {
  live place = if rank == 5 { Point(252.0, 753.0) } else { Point(site_x, ground_at(site_x)) }

  <g id="landmark" transform={translate(@place)}>
    match rank {
      0 => <TipsyInn/>
      1 => <ScowlingCrag/>
      2 => <BonnetedStones/>
      3 => <LyingClocks/>
      4 => <MitredChapel/>
      else => <CarvedQueen/>
    }
  </g>
}

// A terrace that levels the slope.
view Terrace() {
  <path class="masonry" d="M-62-30H60L-62 34z"/>
  <path
    class="faint"
    d="M-62-15H28M-62 0H0M-62 15H-30M-36-30v15M0-30v15M-48-15V0M-16-15V0M-38 0v15"
  />
}

view TipsyInn() {
  <Terrace/>
  <g transform="translate(8 -30) skewX(-8)">
    <path class="paper" d="M-30 0v-52h62V0z"/>
    <path class="fine" d="M-30-28h62M-8-52v24M10-52v24M-30-52l22 24M32-52L10-28"/>
    <path class="mahogany fine" d="M-20 0v-20h14V0z"/>
    <path class="gold fine" d="M6-21h16v12H6z"/>
    <path class="tile" transform="rotate(9 0 -60)" d="M-40-60L0-98L42-60z"/>
    <path class="fine" d="M-30-48h-36M-60-48v5M-40-48v5M-44-76l-8-5M-34-90l-6-7M44-78l8-6"/>
    <path class="gold fine" d="M-68-43h35v22h-35z"/>
    <text class="small" x="-51" y="-26">"hic!"</text>
  </g>
}

view ScowlingCrag() {
  <path class="crag bold" d="M-62 34l-4-56l10-16l-4-42l22-34l34-12l36 12l20 34l-2 30l10 20z"/>
  <path class="leaf fine" d="M-44-104l6-12l34-13l37 13l6 12q-20-8-26 2q-14-12-26-2q-14-8-31 0z"/>
  <path class="paper fine" d="M-38-74l24 8q-18 12-24-8zM32-76l-24 9q19 11 24-9z"/>
  <path class="iron" d="M-46-86l36 12l-2 8l-36-12zM40-88L4-75l2 8l36-13z"/>
  <path class="bold" d="M-25-66h0M19-67h0M-30-18q24-26 54-6"/>
  <path d="M-4-66l-9 22q10 6 19-1M-36-22l8 9M29-29l-6 10M-12-18q9-6 18-2"/>
}

view BonnetedStones() {
  <Terrace/>
  <g transform="translate(-31 -30) scale(1.12)"><Aunt/></g>
  <g transform="translate(29 -30) scale(-1 0.95)"><Aunt/></g>
}

view Aunt() {
  <path class="crag" d="M-24 0q2-38 12-56h24q10 18 12 56z"/>
  <path class="faint" d="M-12-4l4-24M2-4v-22M14-4l-4-24"/>
  <path class="ribbon" d="M-18-56q-16-46 16-46q28 0 20 46z"/>
  <ellipse class="crag" cx="2" cy="-72" rx="13" ry="17"/>
  <path class="ribbon fine" d="M1-54l-12-5v12zM1-54l12-5v12z"/>
  <path
    class="fine"
    d="M-8-76a4 4 0 1 0 8 0a4 4 0 1 0-8 0M4-76a4 4 0 1 0 8 0a4 4 0 1 0-8 0M0-76h4"
  />
  <path d="M-2-63q4-4 8 0"/>
}

// A tower whose two clocks disagree, under a vane that points both ways.
view LyingClocks() {
  <Terrace/>
  <path class="paper" d="M-26-30l4-98h44l4 98z"/>
  <path class="tile" d="M-30-128L0-160L30-128z"/>
  <path d="M0-160v-20M-18-172h36M-12-177l-7 5l7 5M12-177l7 5l-7 5"/>
  <circle class="gold" cy="-105" r="17"/>
  <circle class="gold" cy="-64" r="17"/>
  <path d="M0-118v13l8 4M-11-57L0-64l-5-7"/>
}

view MitredChapel() {
  <Terrace/>
  <path class="paper" d="M-46-30v-48h60v48z"/>
  <path class="mahogany fine" d="M-25-30v-20q0-10 9-16q9 6 9 16v20z"/>
  <path class="ribbon" d="M-30-120q10-34 28-46q26 34 18 70z"/>
  <path class="paper" d="M-46-78q-16-56 30-94q46 38 30 94z"/>
  <path class="gold fine" d="M-49-90h66l-3 12h-60zM-21-90v-34h-14v-10h14v-16h10v16h14v10h-14v34z"/>
  <path class="crozier" d="M40-30v-96c-20-4-16-32 2-32c16 0 16 20 4 20q-6 0-5-7"/>
}

view CarvedQueen() {
  <path class="crag" d="M-60 0q2-24 34-30h52q32 6 34 30z"/>
  <path class="crag" d="M-28-84q-20 30-12 58h80q8-28-12-58z"/>
  <path class="masonry" d="M-25-82h50q8 30 0 44q-6 18-25 18t-25-18q-8-14 0-44z"/>
  <path class="gold" d="M-26-80l-8-30l18 14l16-22l16 22l18-14l-8 30z"/>
  <circle class="ribbon fine" cy="-92" r="4"/>
  <path class="fine" d="M-18-63q6 5 12 0M6-63q6 5 12 0M-19-71q7-4 13-1M6-72q6-3 13 1M1-60l-4 13h6"/>
  <path class="fine" d="M-6-38q6-3 12 0M-12-30q12 6 24 0"/>
  <path class="pearls" d="M-28-20q28 24 56 0"/>
}
