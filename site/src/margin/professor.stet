// One way to tame this volcano, for someone who's stuck.
import ../game
import ../rules/engine { Edit, leverage }
import ../rules/parts { Beam }

import widgets/dialog

pub view Professor(on.close) {
  <dialog.Dialog class="letter-sheet" aria-label="The Professor's reply" on.close={on.close()}>
    <h2 tabindex="-1" autofocus>"The Professor replies"</h2>
    <p>"My dear colleague, {game.attempt.volcano.name} is elementary."</p>
    <ul>
      for i, rigging in game.attempt.volcano.answer key i {
        <li class="beam-{Beam.all[i].name}">
          <b>"Beam {Beam.all[i].letter}. "</b>
          "{rigging.rope.label}, opening at {rigging.tag} ft. "
          "Pivot at ×{leverage(rigging.pivot)}. {rigging.weight.label} for a counterweight."
        </li>
      }
    </ul>
    <p>"No ballast on the cork. There are other ways, but they are not mine."</p>
    if game.is_tamed {
      postscript = game.attempt.volcano.postscript
      <p id="postscript">
        "P.S. Should the Society call, begin from my answer. As the surge begins, "
        <strong>{instructions(postscript.at_surge)}</strong>". As it ends, "
        <strong>{instructions(postscript.after_surge)}</strong>"."
      </p>
    }
    <footer><button on.click={on.close()}>"Close"</button></footer>
  </dialog.Dialog>
}

fn instructions(changes: [Edit]) -> Text {
  if changes.is_empty() { "change nothing" } else { changes.map(instruction).join(", and ") }
}

fn instruction(change: Edit) -> Text {
  match change {
    :slide(beam, pivot) => "slide {beam.letter}'s pivot to ×{leverage(pivot)}"
    :set_tag(beam, tag) => "have {beam.letter} open at {tag} ft"
    :move(part, :stores) => "send the {part.label.lower_ascii()} to the stores"
    :move(part, :cork_top) => "stand the {part.label.lower_ascii()} on the cork"
    :move(part, :inner_end(beam)) | :move(part, :outer_end(beam)) =>
      "hang the {part.label.lower_ascii()} on {beam.letter} in exchange for what's there"
  }
}
