// Ordinary controls for every edit, which suit a keyboard or a small screen.
import widgets/tabs
import ../game
import ../kept
import ../rules/engine {
  Edit, Engine, farthest_pivot, highest_tag, leverage, lowest_tag, nearest_pivot, tag_step,
}
import ../rules/parts { Beam, Part, Place }
import ./slider { Slider }

pub view Bench() {
  // The button is about to go. The tabs are in its row, so nothing has to scroll.
  fn put_back() {
    game.put_back()
    Window.focus_match(".bench [role=tab][aria-selected=true]", 0)
  }

  <section class="bench" aria-label="Workbench">
    // This catches the focus if a verdict takes the button from under it.
    <div class="bench-top" tabindex="-1">
      <tabs.Tabs
        id="beams"
        aria-label="Beams"
        items={game.engine.beams()}
        selected={game.chosen_beam}
        on.select={game.choose(value)}
      >
        view label(beam) { <span class="beam-{beam.name}">"Beam {beam.letter}"</span> }
      </tabs.Tabs>
      if game.can_put_back {
        <button id="put-back" on.click={put_back()}>"Put it back"</button>
      }
    </div>
    <tabs.Panel id="beams" class="beam-{game.chosen_beam.name}">
      <BeamControls beam={game.chosen_beam} key={game.chosen_beam}/>
    </tabs.Panel>
    <PartChoice label="Ballast on cork" place={:cork_top}/>
    if kept.is_unsaved(game.attempt.volcano) {
      <p role="alert">"This browser won't save the engine, so a reload will lose it."</p>
    }
  </section>
}

view BeamControls(beam: Beam) {
  live setting = game.engine.setting(beam)

  <PartChoice label="Rope" place={:inner_end(beam)}/>
  <div class="control">
    <label for="tag">"Opens at"</label>
    <Slider
      id="tag"
      min={lowest_tag}
      max={highest_tag}
      step={tag_step}
      setting={@setting.tag}
      on.slide={game.apply(:set_tag(beam, value))}
    />
    <output for="tag">"{@setting.tag} ft"</output>
  </div>
  <div class="control">
    <label for="pivot">"Pivot"</label>
    <Slider
      id="pivot"
      min={nearest_pivot}
      max={farthest_pivot}
      setting={@setting.pivot}
      on.slide={game.apply(:slide(beam, value))}
    />
    <output for="pivot">"×{leverage(@setting.pivot)}"</output>
  </div>
  <PartChoice label="Counterweight" place={:outer_end(beam)}/>
}

// The edit that takes a choice back, provided that the engine is still as the choice left it.
data Undo { change: Edit, engine: Engine }

view PartChoice(label: Str, place: Place) {
  live fitted = game.engine.part_at(place)

  // The arrow keys choose every option that they pass, even a part that's at work elsewhere. So
  // until the focus leaves, each choice replaces the one before it.
  var undo: Undo? = none

  fn fit(name: Str) {
    take_back()
    if Part.from_name(name) is some(part) {
      move(part, place)
    } else if @fitted is some(part) {
      move(part, :stores)
    }
  }

  fn move(part: Part, to: Place) {
    change = match @fitted {
      some(earlier) => Edit.move(earlier, place)
      none => Edit.move(part, game.engine.places[part])
    }

    game.apply(:move(part, to))
    @undo = Undo { change, engine: game.engine }
  }

  fn take_back() {
    if @undo.take() is some(undo) and undo.engine == game.engine {
      shown = game.chosen_beam
      game.apply(undo.change)
      game.choose(shown)
    }
  }

  <label class="control">
    {label}
    <select value={@fitted?.name else "nothing"} on.change={fit(value)} on.blur={@undo = none}>
      <option value="nothing">"None"</option>
      for part in Part.all if game.engine.accepts(part, place) {
        <option value={part.name}>"{part.label}, {part.detail()}{whereabouts(part, place)}"</option>
      }
    </select>
  </label>
}

// Warns that choosing this part for `wanted` would take it from somewhere else.
fn whereabouts(part: Part, wanted: Place) -> Text {
  place = game.engine.places[part]
  if place == wanted { return "" }
  match place {
    :stores => ""
    :cork_top => " (on the cork)"
    :inner_end(beam) | :outer_end(beam) => " (on {beam.letter})"
  }
}
