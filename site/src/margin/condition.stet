// How the mountain is doing, and how near it is to being tamed.
import ../game
import ../rules/breathing { Breath, Breathing, shortest_breath }
import ../rules/trouble { Mood }
import ../rules/units { ticks_per_second }
import ./advice { advice, longest_advice }
import ./room { Room }

table headline(mood: Mood) -> Str {
  :brooding  => "The mountain broods"
  :breathing => "The mountain breathes"
  :panting   => "The mountain pants"
  :wheezing  => "The mountain wheezes"
  :galloping => "The mountain gallops!"
  :jammed    => "The cork has jammed"
  :erupted   => "Pop."
}

pub view Condition() {
  live mood = game.attempt.mood()
  live is_doomed = game.attempt.verdict is some(verdict) and verdict != :keeps

  <section class="condition mood-{@mood.name}" class.doomed={@is_doomed} aria-label="Condition">
    <div role="status">
      <h3><Room longest={headline(:breathing)}>{headline(@mood)}</Room></h3>
      <p id="advice"><Room longest={longest_advice}>{advice(game.attempt)}</Room></p>
    </div>
    if @mood == :erupted {
      <button class="primary" autofocus on.click={game.recork()}>"Fetch another cork"</button>
    } else {
      <Tally/>
    }
    if game.is_tamed and game.attempt.volcano.next() is some(next) {
      <button class="primary onward" on.click={game.visit(next)}>"On to {next.name}"</button>
    }
  </section>
}

view Tally() {
  live wanted = game.attempt.volcano.breaths
  live taken = min(game.attempt.breathing.streak, @wanted)

  <dl>
    <dt>"A full breath"</dt>
    <dd>"at least {game.attempt.volcano.depth} ft and {shortest_breath / ticks_per_second} s"</dd>
    <dt>"The last one"</dt>
    <dd><Room longest="00 ft in 000.0 s">{last_breath(game.attempt.breathing)}</Room></dd>
    <dt>"In a row"</dt>
    <dd>
      "{@taken} of {@wanted}"
      for i in 0..@wanted { <span class="tally-ring" class.blown={i < @taken}></span> }
    </dd>
  </dl>
}

fn last_breath(breathing: Breathing) -> Text {
  if breathing.last is some(breath) { return measurements(breath) }
  breathing.setback?.name else "none yet"
}

// The time is rounded down, so that a breath that's too quick never reads as long enough.
fn measurements(breath: Breath) -> Text {
  tenths = breath.ticks * 10 / ticks_per_second
  "{breath.depth} ft in {tenths / 10}.{tenths % 10} s"
}
