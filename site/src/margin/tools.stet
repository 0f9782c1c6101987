// The buttons at the foot of the margin, and the loose sheets that they bring out.
import ../game { Pace }
import ./professor { Professor }
import ./register { Register }

import icons { Icon }

pub view Tools() {
  <footer>
    <div class="segmented" role="group" aria-label="Pace">
      for pace in Pace.all {
        <button class="small" aria-pressed={game.pace == pace} on.click={game.set_pace(pace)}>
          {pace.label}
        </button>
      }
    </div>
    if not game.is_exhibition {
      <Tool label="Ask the Professor" on.click={game.show_sheet(:professor)}>
        <Icon name={icons.graduation_cap}/>
      </Tool>
    }
    <Tool label="Register" on.click={game.show_sheet(:register)}>
      <Icon name={icons.scroll_text}/>
    </Tool>
  </footer>
  if game.sheet == :professor { <Professor on.close={game.show_sheet(none)}/> }
  if game.sheet == :register { <Register on.close={game.show_sheet(none)}/> }
}

view Tool(label: Str, children: view(), ...button) {
  <button class="ghost icon" aria-label={label} data-tip={label} ...>children()</button>
}
