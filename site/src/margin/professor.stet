// One way to tame this volcano, for someone who's stuck.
import ../game
import ../rules/engine { leverage }
import ../rules/parts { Beam }

import widgets/dialog

pub view Professor(on.close) {
  <dialog.Dialog class="letter-sheet" aria-label="The Professor's reply" on.close={on.close()}>
    <h2 tabindex="-1" autofocus>"The Professor replies"</h2>
    <p>"My dear colleague, {game.attempt.volcano.name} is elementary."</p>
    <ul>
      for i, rigging in game.attempt.volcano.answer key i {
        <li class="beam-{Beam.all[i].name}">
          <b>"Beam {Beam.all[i].letter}. "</b>
          "{rigging.rope.label}, opening at {rigging.trip} ft. "
          "Pivot at ×{leverage(rigging.pivot)}. {rigging.weight.label} for a counterweight."
        </li>
      }
    </ul>
    <p>"No ballast on the cork. There are other ways, but they are not mine."</p>
    <footer><button on.click={on.close()}>"Close"</button></footer>
  </dialog.Dialog>
}
