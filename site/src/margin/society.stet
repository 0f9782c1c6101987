// The invitation, the inspection that's under way, and its finding. They're below the workbench, so
// that no control moves under the player's hand as they come and go.
import ../game
import ../rules/inspection { Finding, Tallies, wanted }
import ../rules/programme { Elapsed, Spell, seconds_left, spell_at }
import ./room { Room }
import ./sayings { remark_on_finding }

const last_notice = "Next, the finding, and ordinary gas"

table headline(finding: Finding) -> Str {
  :jammed(_) or :galloped(_) => "The inspection is failed"
  :passed                    => "A pass, with no medal"
  :medal(_)                  => "The Society's medal!"
}

pub view Society() {
  live programme = game.attempt.mountain.programme

  // The button is about to go. Taking the focus also brings the countdown into view.
  fn invite() {
    game.invite()
    Window.focus("inspection")
  }

  if game.is_tamed or @programme is not none or game.attempt.finding is not none {
    <section class="society" aria-label="The Society">
      if @programme is some(elapsed) { <Inspection elapsed={elapsed}/> }
      <div role="status">
        if game.attempt.finding is some(finding) { <Report finding={finding}/> }
      </div>
      if game.can_invite {
        <button on.click={invite()}>"Invite the Society"</button>
      } else if @programme is none and game.attempt.finding is none {
        <p class="pale">"The Society only calls on a mountain that's breathing."</p>
      }
    </section>
  }
}

view Inspection(elapsed: Elapsed) {
  live spell = spell_at(elapsed)
  live tallies = game.attempt.tallies

  <div id="inspection" class="spell-{@spell.name}" tabindex="-1">
    <header>
      <h3 aria-live="polite">
        <Room longest="The interval: ordinary gas">"The {@spell.name}: {strength(@spell)}"</Room>
      </h3>
      <b role="timer"><Room longest="00 s left">"{seconds_left(elapsed)} s left"</Room></b>
    </header>
    <p id="next-spell">
      <Room longest={last_notice}>
        match @spell.next() {
          some(next) => "Next, the {next.name}: {strength(next)}"
          none => "{last_notice}"
        }
      </Room>
    </p>
    <dl>
      <SpellTally label="Surge breaths" taken={@tallies.surge} needed={wanted.surge}/>
      <SpellTally label="Lull breaths" taken={@tallies.lull} needed={wanted.lull}/>
    </dl>
  </div>
}

fn strength(spell: Spell) -> Text {
  percent = game.attempt.volcano.nature.strength(spell)
  if percent == 100 { "ordinary gas" } else { "{percent}% gas" }
}

view SpellTally(label: Str, taken: Int, needed: Int) {
  <dt>{label}</dt>
  <dd>
    <Room longest="00, with {needed} wanted">"{taken}, with {needed} wanted"</Room>
    for i in 0..needed { <span class="tally-ring" class.blown={i < taken}></span> }
  </dd>
}

view Report(finding: Finding) {
  <div id="finding" class.failed={finding is :jammed(_) | :galloped(_)}>
    <h3>{headline(finding)}</h3>
    <p>{reason(finding, game.attempt.tallies)}</p>
    <p class="remark">{remark_on_finding(game.attempt.volcano.rank(), finding)}</p>
  </div>
}

fn reason(finding: Finding, tallies: Tallies) -> Text {
  match finding {
    :jammed(spell) => "The cork jammed in the {spell.name}."
    :galloped(spell) => "The mountain galloped in the {spell.name}."
    :passed => shortfall(tallies)
    :medal(score) =>
      "{tallies.surge} breaths in the surge and {tallies.lull} in the lull make a score of {score}."
  }
}

fn shortfall(tallies: Tallies) -> Text {
  surge = "the surge ({tallies.surge} of {wanted.surge})"
  lull = "the lull ({tallies.lull} of {wanted.lull})"
  if tallies.lull >= wanted.lull {
    "Too few breaths in {surge}, though the lull had {tallies.lull}."
  } else if tallies.surge >= wanted.surge {
    "Too few breaths in {lull}, though the surge had {tallies.surge}."
  } else {
    "Too few breaths in {surge} and in {lull}."
  }
}
