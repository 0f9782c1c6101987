// The whole drawing, with the account of the gas as its caption.
import ../game
import ../rules/ascent { Ascent }
import ../rules/gas { Gas }
import ../rules/mountain { Mountain }
import ./annotations { Medal, Principle, Stamp }
import ./apparatus { Gantry, Rig }
import ./carrying { Carried, Vacancies }
import ./chamber { Chamber }
import ./chart { Chart, Pen, Tag }
import ./flight { EarlierPages, FlyingCork, distance_flown }
import ./hand
import ./ink { Point, translate }
import ./inspectors { Inspectors }
import ./landmarks { Landmark }
import ./layout { drawn, page_height, page_width }
import ./meter { Meter }
import ./omens { Omens, tremor }
import ./rock { Rock }
import ./smoke { Smoke }
import ./stopper { Cork }
import ./stores { Stores }
import ./trestles { Trestle }

var avoids_motion = Window.matches_media("(prefers-reduced-motion: reduce)")

// Someone who avoids motion is shown only the start of a flight and its end.
fn as_shown(ascent: Ascent) -> Ascent {
  if @avoids_motion and not ascent.is_over() { Ascent { ..ascent, ticks: 0 } } else { ascent }
}

pub view Figure() {
  <figure>
    <div class="drawing-frame"><Drawing/></div>
    <Ledger gas={game.attempt.mountain.gas}/>
  </figure>
}

view Drawing() {
  live mountain = game.attempt.mountain
  live ascent = game.attempt.ascent.map(ascent => as_shown(ascent))
  live flown = @ascent.map(distance_flown) else 0.0

  <svg
    id="drawing"
    class="volcano-{game.attempt.volcano.rank()}"
    class.out-of-reach={@ascent is not none}
    viewBox="{-page_width / 2.0} 0 {page_width} {page_height}"
    role="img"
    aria-label="{game.attempt.volcano.name} in cross section, with its cork and engine"
    // With this handler, the drawing goes on hearing a drag that leaves it.
    on.pointerdown={hand.follow(event)}
    on.pointermove={hand.follow(event)}
    on.pointerup={hand.release(event)}
    on.pointercancel={hand.cancel()}
  >
    <g transform={translate(Point(0.0, @flown))}>
      <Works mountain={@mountain} flown={@flown}/>
      <Stores/>
      if @ascent is some(ascent) {
        <EarlierPages ascent={ascent} volcano_name={game.attempt.volcano.name}/>
      }
    </g>
    // A cork that was held at the start of its flight would hide the gas that's following it.
    if @ascent is some(ascent) and (ascent.is_over() or not @avoids_motion) {
      <FlyingCork ascent={ascent} ballast={game.engine.part_at(:cork_top)}/>
    }
    <Carried mountain={@mountain}/>
  </svg>
}

view Works(mountain: Mountain, flown: F64) {
  live is_stamped =
    game.attempt.was_tamed and game.attempt.mood() == :breathing and not game.is_exhibition

  <g class="shaken" transform={translate(tremor(mountain))}>
    for beam in game.engine.beams() { <Trestle beam={beam}/> }
    if game.engine.beam_count == 1 { <Principle/> }
    <Chart/>
    <Rock/>
    <Landmark rank={game.attempt.volcano.rank()}/>
    <Chamber mountain={mountain}/>
    if game.medals.best_score(game.attempt.volcano.name) is some(score) { <Medal score={score}/> }
    if mountain.programme is not none { <Inspectors/> }
    <Smoke mountain={mountain}/>
    <Meter mountain={mountain}/>
    // All that can be grasped comes after the smoke, which would otherwise take the press.
    for beam in game.engine.beams() { <Tag beam={beam}/> }
    if mountain.cork.seating != :gone {
      <g id="cork" transform={translate(Point(0.0, -drawn(mountain.cork.height)))}>
        <Pen/>
        <Gantry ballast={game.engine.part_at(:cork_top)}/>
        <Cork/>
      </g>
    }
    for beam in game.engine.beams() { <Rig mountain={mountain} beam={beam}/> }
    if @is_stamped { <Stamp/> }
    <Omens mountain={mountain} flown={flown}/>
    if mountain.cork.seating != :gone { <Vacancies mountain={mountain}/> }
  </g>
}

view Ledger(gas: Gas) {
  <figcaption>
    <div>
      <span class="units">"Gas, in cubic feet:"</span>
      <span><b>{gas.entered.with_commas()}</b>" entered"</span>
    </div>
    <div>
      <span>"= "<b>{gas.inside.with_commas()}</b>" inside"</span>
      <span>"+ "<b>{gas.escaped().with_commas()}</b>" escaped"</span>
    </div>
  </figcaption>
}
