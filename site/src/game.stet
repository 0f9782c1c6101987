// The attempt that's on the page, and the clock that drives it.
import ./kept
import ./rules/attempt { Attempt }
import ./rules/engine { Edit }
import ./rules/medals { Medals }
import ./rules/parts { Beam, Part }
import ./rules/records { Records }
import ./rules/units { Count, ticks_per_second }
import ./rules/volcanoes { Volcano, volcanoes }

import storage

// A hidden tab gets no frames, so a longer gap than this many milliseconds is cut short.
const longest_frame = 250.0

pub table Pace | label: Str | speed: Int {
  paused       | "Pause"    | 0
  steady       | "Run"      | 1
  hurried      | "Hurry"    | 3
}

pub type Sheet = professor | register

// The page opens on a finished engine. It can be played with, but nothing is recorded of it.
pub var is_exhibition = true
pub var attempt = exhibit()
pub var pace = Pace.steady

// The mountain waits while a loose sheet covers it.
pub var sheet: Sheet? = none

// The beam whose controls are on the bench. It follows whichever was last touched.
pub var chosen_beam = Beam.a

live saved = storage.slot("cork-engine-records", Records())

// These have their own key, since a tab that's running a build from before medals would drop them
// from the records, and so might one that saved a lost cork at the same instant.
live saved_medals = storage.slot("cork-engine-medals", Medals())

pub live records = @saved.value
pub live medals = @saved_medals.value
pub live has_erupted = @attempt.ascent is not none
pub live engine = @attempt.mountain.engine
pub live is_tamed = @records.about(@attempt.volcano.name).is_tamed
pub live can_invite = not @is_exhibition and @is_tamed and @attempt.is_ready_for_inspection()
pub live can_put_back = not @is_exhibition and @attempt.can_put_back()

fn exhibit() -> Attempt {
  grandest = volcanoes[volcanoes.size - 1]
  var shown = Attempt(grandest)
  for change in grandest.answer_as_edits() { shown.apply(change) }

  // By this time it's wide awake, and has just blown its rings.
  for _ in 0..33 * ticks_per_second { shown.tick() }
  shown
}

pub fn is_open(volcano: Volcano) -> Bool {
  not @is_exhibition and volcano.numeral == @attempt.volcano.numeral
}

pub fn visit(volcano: Volcano) {
  // Asking for the volcano that's already open doesn't start it again.
  claim if not old @is_exhibition and volcano.numeral == old @attempt.volcano.numeral {
    identical(@attempt, old @attempt)
  } else {
    not @is_exhibition
      and @attempt.volcano == volcano
      and @attempt.is_new()
      and @attempt.approved is none
  }

  // A volcano opens with exactly its own parts, whatever the browser has saved.
  claim if old @is_exhibition or volcano.numeral != old @attempt.volcano.numeral {
    every part: Part {
      @attempt.mountain.engine.places.has(part) == volcano.supplied.has(part)
    }
  }

  if is_open(volcano) { return }
  @is_exhibition = false
  @attempt = Attempt(volcano, kept: kept.engine_of(volcano))
  @chosen_beam = :a
  @pace = :steady
}

pub fn recork() {
  // There's no new cork until the old one has gone.
  claim if old @attempt.mountain.cork.seating != :gone { identical(@attempt, old @attempt) }

  // Then there is, and the engine is as it was left.
  claim if old @attempt.ascent is not none { @attempt.is_new() }
  claim identical(@attempt.mountain.engine, old @attempt.mountain.engine)
  claim identical(@attempt.approved, old @attempt.approved)
  claim @attempt.volcano == old @attempt.volcano

  if not @has_erupted { return }
  @attempt = @attempt.recorked()
  @pace = :steady
}

pub fn invite() {
  // The Society comes just when it may, and finds the attempt as it was.
  claim if not @is_exhibition
      and old @is_tamed
      and old @attempt.mood() == :breathing
      and old @attempt.mountain.programme is none {
    @attempt.mountain.has_begun_programme(old @attempt.mountain)
      and @attempt.breathing == old @attempt.breathing
      and @attempt.volcano == old @attempt.volcano
  } else {
    identical(@attempt, old @attempt)
  }

  if @can_invite { @attempt.invite() }
}

pub fn set_pace(pace: Pace) {
  claim identical(@attempt, old @attempt)

  @pace = pace
}

pub fn show_sheet(sheet: Sheet?) {
  claim identical(@attempt, old @attempt)

  @sheet = sheet
}

pub fn choose(beam: Beam) {
  claim identical(@attempt, old @attempt)

  @chosen_beam = beam
}

pub fn apply(change: Edit) {
  // It's still the same attempt, on the same mountain.
  claim @attempt.mountain.is_rerigged(old @attempt.mountain)
  claim @attempt.volcano == old @attempt.volcano and @attempt.was_tamed == old @attempt.was_tamed
  claim @attempt.breathing.streak == old @attempt.breathing.streak
  claim @attempt.tallies == old @attempt.tallies and @attempt.finding == old @attempt.finding

  // While the cork is in, the edit is made.
  claim if @attempt.mountain.cork.seating != :gone {
    @attempt.mountain.engine.is_edited(old @attempt.mountain.engine, change)
  }

  before = copy @attempt.mountain.engine
  @attempt.apply(change)
  if @attempt.mountain.engine != before and not @is_exhibition { keep_engine() }
  match change {
    :slide(beam, _) | :set_tag(beam, _) => choose(beam)
    :move(_, :inner_end(beam)) | :move(_, :outer_end(beam)) => choose(beam)
    :move(_, _) => {}
  }
}

pub fn put_back() {
  was_tamed = @attempt.was_tamed
  rig_approved_engine()
  register_if_newly_tamed(was_tamed)
}

fn rig_approved_engine() {
  // It's still the same attempt, on the same mountain, with the same parts.
  claim @attempt.mountain.is_rerigged(old @attempt.mountain)
  claim @attempt.mountain.engine.has_parts_of(old @attempt.mountain.engine)
  claim @attempt.volcano == old @attempt.volcano
  claim @attempt.tallies == old @attempt.tallies and @attempt.finding == old @attempt.finding

  // The engine goes back just when it may.
  claim if not @is_exhibition
      and old @attempt.approved is some(approved)
      and approved != old @attempt.mountain.engine
      and old @attempt.mountain.cork.seating != :gone {
    @attempt.is_put_back(old @attempt)
  } else {
    identical(@attempt, old @attempt)
  }

  if not @can_put_back { return }
  @attempt.put_back()
  keep_engine()
}

fn keep_engine() {
  proved require not @is_exhibition

  kept.keep(@attempt.volcano, @attempt.mountain.engine)
}

fn tick() {
  had_finding = @attempt.finding is not none
  (was_tamed, had_erupted) = (@attempt.was_tamed, @attempt.ascent is not none)
  @attempt.tick()
  if @is_exhibition { return }
  name = @attempt.volcano.name
  if @attempt.ascent is some(ascent) and not had_erupted {
    register_launch(name, ascent.altitude)
  } else if @attempt.finding is some(:medal(score)) and not had_finding {
    register_medal(name, score)
  } else {
    register_if_newly_tamed(was_tamed)
  }
}

// Both a tick and "Put it back" can tame a volcano. `was_tamed` is from just before.
fn register_if_newly_tamed(was_tamed: Bool) {
  proved require if @attempt.was_tamed and not was_tamed {
    @attempt.verdict == :keeps and not @is_exhibition
  }

  if @attempt.was_tamed and not was_tamed { register_taming(@attempt.volcano.name) }
}

fn register_launch(name: Text, altitude: Count) {
  proved require @attempt.ascent?.altitude == altitude
  proved require name == @attempt.volcano.name and not @is_exhibition

  @saved.change(it => it.note_launch(name, altitude))
}

fn register_taming(name: Text) {
  proved require @attempt.was_tamed and @attempt.verdict == :keeps
  proved require name == @attempt.volcano.name and not @is_exhibition

  @saved.change(it => it.note_taming(name))
}

fn register_medal(name: Text, score: Count) {
  proved require @attempt.finding == :medal(score)
  proved require name == @attempt.volcano.name and not @is_exhibition

  @saved_medals.change(it => it.note(name, score))
}

task keep_time {
  run while @pace != :paused and @sheet is none

  var last_frame = await Window.next_frame()
  var ticks_due = 0.0
  loop {
    now = await Window.next_frame()
    ticks_due += min(now - last_frame, longest_frame) * F64(@pace.speed * ticks_per_second) / 1000.0
    last_frame = now
    while ticks_due >= 1.0 {
      tick()
      ticks_due -= 1.0
    }
  }
}
