// The list of volcanoes, and the heading of the one that's open.
import ../game
import ../rules/volcanoes { volcanoes }

pub view Contents() {
  <nav aria-label="Volcanoes">
    for volcano in volcanoes {
      is_open = not game.is_exhibition and volcano.numeral == game.attempt.volcano.numeral
      is_tamed = game.records.about(volcano.name).is_tamed
      <button
        class="plain"
        class.tamed={is_tamed}
        data-tip={if is_tamed { "{volcano.name}, tamed" } else { volcano.name }}
        aria-label="{volcano.numeral}. {volcano.name}"
        aria-current={is_open}
        on.click={if not is_open { game.visit(volcano) }}
      >
        {volcano.numeral}
      </button>
    }
  </nav>
}

pub view Heading() {
  live volcano = game.attempt.volcano

  <hgroup>
    <h2>"{@volcano.numeral}. {@volcano.name}"</h2>
    <p>{@volcano.character}</p>
  </hgroup>
}
