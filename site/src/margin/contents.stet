// The list of volcanoes, and the heading of the one that's open.
import ../game
import ../rules/volcanoes { volcanoes }

import icons { Icon }

table honours(is_tamed: Bool, has_medal: Bool) -> Str {
  _     | true  => ", with the Society's medal"
  true  | false => ", tamed"
  false | false => ""
}

pub view Contents() {
  <nav aria-label="Volcanoes">
    for volcano in volcanoes {
      is_tamed = game.records.about(volcano.name).is_tamed
      has_medal = game.medals.best_score(volcano.name) is not none
      <button
        class="plain"
        class.tamed={is_tamed}
        class.medalled={has_medal}
        data-tip="{volcano.name}{honours(is_tamed, has_medal)}"
        aria-label="{volcano.numeral}. {volcano.name}"
        aria-current={game.is_open(volcano)}
        on.click={game.visit(volcano)}
      >
        {volcano.numeral}
        if has_medal { <Icon name={icons.award}/> }
      </button>
    }
  </nav>
}

pub view Heading() {
  live volcano = game.attempt.volcano

  <hgroup>
    <h2>"{@volcano.numeral}. {@volcano.name}"</h2>
    <p>{@volcano.character}</p>
  </hgroup>
}
