// What the margin says while the finished engine is on show.
import ../game
import ../rules/volcanoes { volcanoes }

pub view Preface() {
  live next = volcanoes.first_where(volcano => not game.records.about(volcano.name).is_tamed)
    else volcanoes[0]

  <section class="preface" aria-label="Preface">
    <p class="subtitle">"Being a method of keeping a cork in a volcano by means of the cork"</p>
    <p class="opening">
      "Gas gathers in the mountain, and the cork heaves. That heave is all the power you have. Rope it"
      " to the beams, so that it opens the vents and lets itself down again."
    </p>
    <p>
      "Vent too late, and the mountain "<em>"gallops"</em>". Vent too eagerly, and the cork "
      <em>"jams"</em>". Get it right, and it "<em>"breathes"</em>", as shown."
    </p>
    <button class="primary" on.click={game.visit(@next)}>"Begin with {@next.name}"</button>
    <p class="aside">
      if game.attempt.ascent is none {
        "Visitors are asked not to drag the whale about."
      } else {
        "Visitors were asked."
      }
    </p>
  </section>
}
