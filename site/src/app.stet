// A page of an engineer's notebook: a drawing, and a margin to write in.
import ./drawing/figure { Figure }
import ./drawing/hand
import ./game
import ./kept
import ./margin/bench { Bench }
import ./margin/condition { Condition }
import ./margin/contents { Contents, Heading }
import ./margin/preface { Preface }
import ./margin/remarks { Remarks }
import ./margin/society { Society }
import ./margin/tools { Tools }
import ./rules/engine { Engine }
import ./rules/forecast { Forecast }
import ./rules/gas { Gas }
import ./rules/medals { Medals }
import ./rules/mountain { Mountain }
import ./rules/records { Records }

import widgets/tooltips

// The gas only starts again with another volcano or a new cork, and no control or drag asks for
// either.
claim never uses Gas.new except [game.exhibit, game.visit, game.recork]
claim never uses game.visit except [Contents, Preface, Condition]
claim never uses game.recork except [Condition]

// Every edit goes through game.apply or game.put_back, and only the clock moves the mountain on.
// A forecast moves just its own copy.
claim never uses Engine.apply except [game.exhibit, game.apply]
claim never uses Mountain.rerig except [game.rig_approved_engine]
claim never uses game.rig_approved_engine except [game.put_back]
claim never uses game.put_back except [Bench]
claim never uses Mountain.tick except [game.exhibit, game.keep_time, Forecast.prepare]

// The Society only comes when it's invited from the margin.
claim never uses Mountain.begin_programme except [game.invite]
claim never uses game.invite except [Society]

// Only a volcano that has been judged to keep goes into the register as tamed.
claim never uses Records.note_taming except [game.register_taming]

// Only the tick that ends an inspection enters a medal.
claim never uses Medals.note except [game.register_medal]
claim never uses game.register_medal except [game.tick]

// Nothing but a taming, a launch or a medal writes to the register, and nothing but an edit keeps
// an engine.
claim never uses Storage.set except [
  game.register_taming,
  game.register_launch,
  game.register_medal,
  kept.keep,
]

claim never uses kept.keep except [game.keep_engine]
claim never uses game.keep_engine except [game.apply, game.rig_approved_engine]

// A kept engine is only fetched as a volcano opens, so another tab can't change an attempt.
claim never uses kept.engine_of except [game.visit]

view Page() {
  <main class="light notebook" on.keydown.escape={hand.cancel()}>
    <Figure/>
    <div class="margin">
      <h1>"The Great Cork Engine"</h1>
      <Contents/>
      if game.is_exhibition {
        <Preface/>
      } else {
        <Heading/>
        <Condition/>
        if not game.has_erupted { <Bench/> }
        <Society/>
        <Remarks/>
      }
      <Tools/>
    </div>
    <tooltips.Tooltips/>
  </main>
}
