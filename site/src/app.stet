// A page of an engineer's notebook: a drawing, and a margin to write in.
import ./drawing/figure { Figure }
import ./drawing/hand
import ./game
import ./margin/bench { Bench }
import ./margin/condition { Condition }
import ./margin/contents { Contents, Heading }
import ./margin/preface { Preface }
import ./margin/remarks { Remarks }
import ./margin/tools { Tools }

import widgets/tooltips

view Page() {
  <main class="light notebook" on.keydown.escape={hand.cancel()}>
    <Figure/>
    <div class="margin">
      <h1>"The Great Cork Engine"</h1>
      <Contents/>
      if game.is_exhibition {
        <Preface/>
      } else {
        <Heading/>
        <Condition/>
        if not game.has_erupted { <Bench/> }
        <Remarks/>
      }
      <Tools/>
    </div>
    <tooltips.Tooltips/>
  </main>
}
