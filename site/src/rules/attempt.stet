// One attempt on a volcano: the mountain, and what has been observed of it.
import ./ascent { Ascent }
import ./breathing { Breathing, shortest_breath }
import ./engine { Edit, Engine }
import ./forecast { Forecast, comes_true, is_calm, keeping_time }
import ./inspection { Finding, Tallies }
import ./mountain { Mountain, gallop_line, stalling_time }
import ./parts { Part }
import ./programme { Spell }
import ./trouble { Mood, Verdict, trouble_in }
import ./units { Count, Height, foot, ticks_per_second }
import ./volcanoes { Volcano }

// The pen's line has this many points, a few ticks apart.
pub const trace_length = 500
const ticks_per_point = 6

// A whole forecast would stall the page. At this rate, it's ready by the end of any full breath.
const forecasting_per_tick: Int = keeping_time / shortest_breath + 2

// Something that's worth a remark, the first time that it happens.
pub type Milestone = arrived | fretted | galloped | jammed | erupted | breathed(Count)

// Whether the engine, as it now stands, is to blame for a wheeze. One that is, is feeble.
type Blame = excused | watched(since: Count) | feeble

pub type Attempt {
  pub readonly volcano: Volcano,
  pub readonly mountain: Mountain,
  pub readonly breathing: Breathing,
  pub readonly was_tamed: Bool = false,

  // The verdict on the engine as it stands. It lasts until an edit, an invitation or the end of the
  // run.
  pub readonly verdict: Verdict? = none,

  // The last engine that was said to keep. It outlasts that verdict, and even the cork.
  pub readonly approved: Engine? = none,

  // These two are about the latest inspection, which has no finding until it's over.
  pub readonly tallies: Tallies = Tallies {},
  pub readonly finding: Finding? = none,
  pub readonly trace: List<Height> = [],
  pub readonly milestones: List<Milestone> = [:arrived],
  pub readonly ascent: Ascent? = none,
  blame: Blame = :excused,
  forecast: Forecast,
}
  claim if @ascent is not none { @mountain.cork.seating == :gone }

  // The forecast is never left over from another engine or another cork.
  claim @forecast.is_for(@mountain)

  // No inspection outlasts a jam or a gallop, and there's no verdict or finding during one.
  claim if @mountain.programme is not none {
    is_calm(@mountain) and @verdict is none and @finding is none
  }

  // Putting an engine back can't make a part or lose one.
  claim if @approved is some(engine) { engine.has_parts_of(@mountain.engine) }

  // The engine that's remembered is the one that's said to keep, or else the last that was.
  claim if @verdict == :keeps { identical(@approved, some(@mountain.engine)) }
  claim every pub method { @verdict == :keeps or identical(@approved, old @approved) }

  // Only time changes the gas, the cork or a lid. An invitation has its own claim to that effect.
  claim every pub method except [tick, invite] { @mountain.is_rerigged(old @mountain) }

  // An inspection ends on the volcano that it began on.
  claim every pub method { @volcano == old @volcano }

  // Nothing but time and an invitation touches an inspection's tallies or its finding.
  claim every pub method except [tick, invite] {
    @tallies == old @tallies and @finding == old @finding
  }

// Its cork is in, its clock hasn't started, and it has earned nothing.
pub spec fn Attempt.is_new(self) -> Bool {
  @mountain.cork.seating == :free
    and @mountain.ticks == 0
    and @breathing.streak == 0
    and not @was_tamed
    and @verdict is none
    and @mountain.programme is none
    and @finding is none
}

pub fn Attempt.new(take volcano: Volcano, kept: Engine? = none) -> Attempt {
  claim result.is_new() and result.approved is none
  claim result.volcano == volcano and result.mountain.nature == volcano.nature
  claim every part: Part {
    result.mountain.engine.places.has(part) == volcano.supplied.has(part)
  }

  // A kept engine is taken whole, or not at all.
  claim if kept is some(engine)
      and engine.could_be_made(volcano.nature.vents.size, volcano.supplied) {
    identical(result.mountain.engine, engine)
  } else {
    result.mountain.engine.is_bare()
  }

  begun(volcano, Mountain(volcano.nature, volcano.supplied, kept))
}

// Another attempt with a new cork, and the engine as it was left.
pub fn Attempt.recorked(self) -> Attempt {
  claim result.is_new() and identical(result.approved, @approved)
  claim result.volcano == @volcano and result.mountain.nature == @mountain.nature
  claim identical(result.mountain.engine, @mountain.engine)

  begun(@volcano, @mountain.recorked(), approved: @approved)
}

fn begun(take volcano: Volcano, take mountain: Mountain, take approved: Engine? = none) -> Attempt {
  proved require mountain.programme is none
  proved require if approved is some(engine) { engine.has_parts_of(mountain.engine) }

  Attempt {
    breathing: Breathing(volcano.depth),
    forecast: Forecast(mountain),
    volcano,
    mountain,
    approved,
  }
}

pub fn Attempt.apply(edit self, change: Edit) {
  claim if @mountain.cork.seating != :gone {
    @mountain.engine.is_edited(old @mountain.engine, change)
  }

  // Changing the engine withdraws the verdict, but costs neither the run nor a taming.
  claim @verdict == if @mountain.engine == old @mountain.engine { old @verdict } else { none }
  claim @breathing.streak == old @breathing.streak and @was_tamed == old @was_tamed

  // It does cost the breath that's under way.
  claim @breathing.is_assisted
    == (old @breathing.is_assisted or @mountain.engine != old @mountain.engine)

  if @ascent is not none { return }
  var edited = copy @mountain
  edited.apply(change)
  if edited.engine != @mountain.engine { @adopt(edited) }
}

pub fn Attempt.can_put_back(self) -> Bool {
  @approved is some(engine) and engine != @mountain.engine and @mountain.cork.seating != :gone
}

// The remembered engine has been rigged whole. That cost the breath that's under way, and no more.
pub spec fn Attempt.is_put_back(self, earlier: Attempt) -> Bool {
  identical(some(@mountain.engine), earlier.approved)
    and @breathing.is_assisted
    and @breathing.streak == earlier.breathing.streak
    and (@verdict is not none)
      == (@breathing.streak >= @volcano.breaths and @mountain.programme is none)
    and @was_tamed == (earlier.was_tamed or @verdict == :keeps)
}

pub fn Attempt.put_back(edit self) {
  claim if old @can_put_back() { @is_put_back(old self) } else { identical(self, old self) }
  claim @mountain.engine.has_parts_of(old @mountain.engine)

  // The player is never promised five minutes that this mountain won't have.
  claim if old @can_put_back() and @verdict is some(verdict) {
    comes_true(verdict, @mountain, 5 * 60 * ticks_per_second)
  }

  // Nor is a promise made in a wheeze.
  claim if old @can_put_back() and @verdict == :keeps { @mood() != :wheezing }

  if not @can_put_back() { return }
  var edited = copy @mountain
  edited.rerig(@approved else panic("there's an engine to put back"))
  @adopt(edited)

  // The old verdict can't just be repeated, since the mountain has moved on since then.
  if @has_full_run() and not @is_being_inspected() { @give_verdict() }
}

// Takes on an edit. What was known of the last engine doesn't go for this one.
fn Attempt.adopt(edit self, take edited: Mountain) {
  proved require edited.is_rerigged(@mountain) and edited.engine.has_parts_of(@mountain.engine)

  @mountain = edited
  @breathing.assist()
  @blame = :excused
  @verdict = none
  @forecast = Forecast(@mountain)
}

fn Attempt.is_being_inspected(self) -> Bool { @mountain.programme is not none }

pub fn Attempt.is_ready_for_inspection(self) -> Bool {
  @mood() == :breathing and not @is_being_inspected()
}

pub fn Attempt.invite(edit self) {
  // The programme starts from its beginning, and the gas, cork, lids, engine and run carry on.
  claim if old @mood() == :breathing and old @mountain.programme is none {
    @mountain.has_begun_programme(old @mountain) and @tallies == Tallies { surge: 0, lull: 0 }
  } else {
    identical(self, old self)
  }

  claim @breathing == old @breathing and @was_tamed == old @was_tamed

  if not @is_ready_for_inspection() { return }
  @mountain.begin_programme()
  @tallies = Tallies {}
  @finding = none
  @verdict = none
  @forecast = Forecast(@mountain)
}

spec fn ends_judged_breath(earlier: Attempt, later: Attempt) -> Bool {
  later.breathing.streak > earlier.breathing.streak
    and later.breathing.streak >= later.volcano.breaths
    and earlier.mountain.programme is none
}

// A counted breath has just ended, between these two times in a programme.
spec fn ends_breath_between(earlier: Attempt, later: Attempt, from: Int, to: Int) -> Bool {
  later.breathing.streak > earlier.breathing.streak
    and earlier.mountain.programme is some(elapsed)
    and from * ticks_per_second <= elapsed < to * ticks_per_second
}

pub fn Attempt.tick(edit self) {
  // Only a judged breath brings a new verdict, and only a good verdict tames the volcano.
  claim if ends_judged_breath(old self, self) {
    @verdict is not none and @was_tamed == (old @was_tamed or @verdict == :keeps)
  } else {
    @was_tamed == old @was_tamed
      and @verdict == if @breathing.streak < @volcano.breaths { none } else { old @verdict }
  }

  // Each verdict is what five minutes of leaving this mountain alone would bring.
  claim if ends_judged_breath(old self, self) and @verdict is some(verdict) {
    comes_true(verdict, @mountain, 5 * 60 * ticks_per_second)
  }

  // No promise is made in a wheeze. While one has time to run, the player sees no jam, gallop or
  // launch, and no wheeze begins.
  claim if ends_judged_breath(old self, self) and @verdict == :keeps { @mood() != :wheezing }
  claim every left in 1..=keeping_time {
    if comes_true(:keeps, old @mountain, left) {
      comes_true(:keeps, @mountain, left - 1)
        and @mood() is not :jammed | :galloping | :erupted
        and (@mood() != :wheezing or old @mood() == :wheezing)
        and 0 < @mountain.cork.height <= gallop_line * foot
    }
  }

  // Each counted breath that ends in the surge or the lull is tallied, and nothing else is.
  claim @tallies.surge
    == old @tallies.surge + (if ends_breath_between(old self, self, 10, 60) { 1 } else { 0 })
  claim @tallies.lull
    == old @tallies.lull + (if ends_breath_between(old self, self, 70, 120) { 1 } else { 0 })

  // The first jam or gallop fails an inspection. Otherwise its finding comes after two minutes.
  claim match old @mountain.programme {
    none => @mountain.programme is none and @finding == old @finding
    some(_) if @mountain.cork.seating == :jammed => @finding is some(:jammed(_))
    some(_) if not is_calm(@mountain) => @finding is some(:galloped(_))
    some(elapsed) if elapsed + 1 < 120 * ticks_per_second => @mountain.programme == elapsed + 1
    some(_) if @tallies.surge < 3 or @tallies.lull < 2 => @finding == :passed
    some(_) => @finding is some(:medal(score)) and score == @tallies.surge + @tallies.lull
  }

  // The mountain moves on by just one tick, and its account of the gas carries on. But it waits
  // once the view has left it, so that no gas escapes unseen.
  claim if old @ascent is some(ascent) and ascent.has_left_mountain() {
    identical(@mountain, old @mountain)
  } else {
    @mountain.follows(old @mountain) and @mountain.gas.entered >= old @mountain.gas.entered
  }

  match @mountain.spell() {
    some(spell) => @tick_in_inspection(spell)
    none => @tick_outside_inspection()
  }

  // These come last, since they go by the run and the mood that the tick has left.
  @prepare_forecast()
  @note_milestone()
  if @mood() == :erupted { @fly() } else { @extend_trace() }
}

// The tick belongs to the spell that it began in, though it may end that spell or the inspection.
fn Attempt.tick_in_inspection(edit self, spell: Spell) {
  ends_counted_breath = @advance()
  if ends_counted_breath { @tallies.add_breath(spell) }
  if not @is_being_inspected() {
    @finding = trouble_in(@mountain)?.failure(spell) else @tallies.finding()
  }
}

fn Attempt.tick_outside_inspection(edit self) {
  proved require @mountain.programme is none

  ends_counted_breath = @advance()
  if not @has_full_run() { @verdict = none } else if ends_counted_breath { @give_verdict() }
}

// Moves the mountain on and watches it. Returns whether that ended a counted breath.
fn Attempt.advance(edit self) -> Bool {
  if @is_mountain_in_view() { @mountain.tick(blows_rings: @mood() == :breathing) }

  // Trouble comes first, so that it spoils a breath that ends in this very tick.
  if trouble_in(@mountain)?.setback is some(setback) { @breathing.spoil(setback) }
  streak_before = @breathing.streak
  @breathing.observe(@mountain.cork.height)

  // The blame comes after, since a breath that has just ended lifts it.
  @blame = @next_blame()
  @breathing.streak > streak_before
}

fn Attempt.is_mountain_in_view(self) -> Bool {
  ascent = @ascent else return true
  not ascent.has_left_mountain()
}

// A wheeze may be left over from before the last edit. So the engine is excused until it has a
// clean start, or the lids have sunk as far as they can. A whole new stall then counts against it,
// until there's a breath or some other trouble.
fn Attempt.next_blame(self) -> Blame {
  now = @mountain.ticks
  match @blame {
    :excused if @mountain.is_engine_at_rest() => :watched(now)
    :excused if @mood() == :wheezing and not @mountain.has_lid_ajar() => :watched(now)
    :watched(since) if @mountain.is_stalled() and now - since >= stalling_time => :feeble
    :feeble if @breathing.last is not none or @mood() != :wheezing => :watched(now)
    else => @blame
  }
}

pub fn Attempt.is_feeble(self) -> Bool { @blame == :feeble }

fn Attempt.has_full_run(self) -> Bool { @breathing.streak >= @volcano.breaths }

fn Attempt.give_verdict(edit self) {
  proved require @mountain.programme is none
  claim identical(@mountain, old @mountain) and @breathing == old @breathing

  @verdict = @forecast.verdict(@mountain)
  if @verdict == :keeps {
    @was_tamed = true
    @approved = @mountain.engine
  }
}

// Does a little of the forecast, if the breath that's under way could make or extend a full run.
fn Attempt.prepare_forecast(edit self) {
  claim identical(@mountain, old @mountain) and @breathing == old @breathing

  if @breathing.streak + 1 >= @volcano.breaths and not @breathing.is_assisted {
    @forecast.prepare(@mountain, effort: forecasting_per_tick)
  }
}

fn Attempt.note_milestone(edit self) {
  if @milestone() is some(reached) and not @milestones.has(reached) { @milestones.push(reached) }
}

fn Attempt.fly(edit self) {
  proved require @mountain.cork.seating == :gone

  if edit @ascent is some(ascent) {
    ascent.ticks += 1
  } else {
    @ascent = Ascent(@mountain.pressure(), @mountain.cork.speed)
  }
}

fn Attempt.extend_trace(edit self) {
  if @mountain.ticks % ticks_per_point != 0 { return }
  @trace.push(@mountain.cork.height)
  if @trace.size > trace_length { _ = @trace.remove(0) }
}

pub fn Attempt.mood(self) -> Mood {
  if trouble_in(@mountain) is some(trouble) { return trouble.mood }
  if @is_feeble() { return :wheezing }
  breath = @breathing.last else return :brooding
  if breath.grade == :full { :breathing } else { :panting }
}

fn Attempt.milestone(self) -> Milestone? {
  match @mood() {
    :breathing if @breathing.streak > 0 => :breathed(@breathing.streak)
    :breathing | :brooding => none
    :panting | :wheezing => :fretted
    :galloping => :galloped
    :jammed => :jammed
    :erupted => :erupted
  }
}
