// The list of volcanoes, and the heading of the one that's open.
import ../game
import ../rules/volcanoes { volcanoes }

pub view Contents() {
  <nav aria-label="Volcanoes">
    for volcano in volcanoes {
      is_tamed = game.records.about(volcano.name).is_tamed
      <button
        class="plain"
        class.tamed={is_tamed}
        data-tip={if is_tamed { "{volcano.name}, tamed" } else { volcano.name }}
        aria-label="{volcano.numeral}. {volcano.name}"
        aria-current={game.is_open(volcano)}
        on.click={game.visit(volcano)}
      >
        {volcano.numeral}
      </button>
    }
  </nav>
}

pub view Heading() {
  live volcano = game.attempt.volcano

  <hgroup>
    <h2>"{@volcano.numeral}. {@volcano.name}"</h2>
    <p>{@volcano.character}</p>
  </hgroup>
}
