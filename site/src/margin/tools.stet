// The buttons at the foot of the margin.
import ../game { Pace }
import ./register { Register }

import icons { Icon }

pub view Tools() {
  var shows_register = false

  <footer>
    <div class="segmented" role="group" aria-label="Pace">
      for pace in Pace.all {
        <button class="small" aria-pressed={game.pace == pace} on.click={game.set_pace(pace)}>
          {pace.label}
        </button>
      }
    </div>
    <button
      class="ghost icon"
      aria-label="Register"
      data-tip="Register"
      on.click={@shows_register = true}
    >
      <Icon name={icons.scroll_text}/>
    </button>
  </footer>
  if @shows_register { <Register on.close={@shows_register = false}/> }
}
