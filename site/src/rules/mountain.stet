// A volcano with its cork and its engine, from one tick to the next.
import ./cork { Cork, Forces }
import ./engine { Edit, Engine }
import ./gas { Gas, Outlet, crater }
import ./lever { Lever, Lid, Lift }
import ./nature { Nature }
import ./parts { Beam, Part, Tons }
import ./programme { Elapsed, Spell, spell_at }
import ./units { Count, foot, ticks_per_second }

// A cork above this many feet sets the mountain galloping.
pub const gallop_line = 75

// The chamber holds as much as this length of the throat.
const chamber_size: Int = 100 * foot

pub const worst_temper = 2000
const startled_temper = 400

// A cork that moves less than a foot a second for this long, over an open vent, has stalled.
const stalling_speed: Int = foot / ticks_per_second
pub const stalling_time: Int = 2 * ticks_per_second

const most_beams = 4

pub type Mountain {
  pub readonly nature: Nature,
  pub readonly engine: Engine,
  pub readonly gas: Gas,
  pub readonly cork: Cork,
  pub readonly temper: Count = 0,
  pub readonly ticks: Count = 0,

  // How far the Society has got, while it's here. A forecast's copy runs the programme too.
  pub readonly programme: Elapsed? = none,
  stalled_ticks: Count = 0,
  lids: [Lid; most_beams] = [Lid {}; most_beams],
}
  claim @engine.beam_count == @nature.vents.size

  // Gas never leaves by a vent that the mountain doesn't have, where no smoke would be drawn.
  claim every vent in @engine.beam_count..most_beams {
    @lids[vent].lift == 0 and @gas.plumes[vent].escaped == 0
  }

pub fn Mountain.new(nature: Nature, supplied: [Part], kept: Engine? = none) -> Mountain {
  beam_count = nature.vents.size
  match kept {
    some(engine) if engine.could_be_made(beam_count, supplied) => corked(nature, engine)
    else => corked(nature, Engine(beam_count, supplied))
  }
}

pub fn Mountain.recorked(self) -> Mountain { corked(@nature, @engine) }

// It starts with just enough gas to float the cork and whatever is on it.
fn corked(take nature: Nature, take engine: Engine) -> Mountain {
  require engine.beam_count == nature.vents.size

  cork = Cork()
  gas = Gas(cork.burden(engine.tons_at(:cork_top)) * (chamber_size + cork.height) / chamber_size)
  Mountain { nature, engine, gas, cork }
}

// Boyle's law, for this much gas in the chamber and the throat below the cork.
spec fn Mountain.pressure_of(self, gas: Int) -> Int {
  gas * chamber_size / (chamber_size + @cork.height)
}

// The pressure, as the force that it puts on the cork.
pub fn Mountain.pressure(self) -> Count {
  claim result == @pressure_of(@gas.inside)

  @gas.inside * chamber_size / (chamber_size + @cork.height)
}

pub fn Mountain.spell(self) -> Spell? { spell_at(try @programme) }

// The gas that enters in the next tick.
pub fn Mountain.inflow(self) -> Count { @nature.inflow(@ticks, @temper, spell: @spell()) }

pub fn Mountain.lid(self, beam: Beam) -> Lid { @lids[Int(beam)] }

pub fn Mountain.lift(self, beam: Beam) -> Lift { @lid(beam).lift }

pub fn Mountain.is_stalled(self) -> Bool {
  @cork.seating == :free and @temper == 0 and @stalled_ticks >= stalling_time
}

// Every lid is shut, and every rope is slack.
pub fn Mountain.is_engine_at_rest(self) -> Bool {
  @engine.beams().all(beam => @lift(beam) == 0 and @lever(beam).pull(@cork.height) <= 0)
}

pub fn Mountain.has_lid_ajar(self) -> Bool {
  @engine.beams().any(beam => @lever(beam).is_ajar(@lift(beam), @cork.height))
}

pub fn Mountain.has_lid_sinking(self) -> Bool { @lids.any(lid => lid.is_sinking) }

pub fn Mountain.ballast(self) -> Tons { @engine.tons_at(:cork_top) }

// A departing cork parts its ropes.
pub fn Mountain.lever(self, beam: Beam) -> Lever {
  claim every part: Part {
    (result.rope == part)
      == (@engine.places.get(part) == :inner_end(beam) and @cork.seating != :gone)
  }

  claim result.setting == @engine.setting(beam)
  claim result.imbalance + @engine.tons_at(:outer_end(beam))
    == @nature.vents.get(Int(beam))?.lid_tons

  Lever {
    rope: if @cork.seating == :gone { none } else { @engine.part_at(:inner_end(beam)) },
    setting: @engine.setting(beam),
    imbalance: @nature.vents[Int(beam)].lid_tons - @engine.tons_at(:outer_end(beam)),
  }
}

// Nothing but the engine is different: not the gas, the cork, a lid or the clock.
pub spec fn Mountain.is_rerigged(self, earlier: Mountain) -> Bool {
  identical(self, Mountain { ..earlier, engine: @engine })
}

pub fn Mountain.apply(edit self, change: Edit) {
  claim @is_rerigged(old self) and @engine.is_edited(old @engine, change)
  claim @pressure() == old @pressure()

  @engine.apply(change)
}

// Rigs a whole engine in one instant.
pub fn Mountain.rerig(edit self, engine: Engine) {
  proved require engine.has_parts_of(@engine)
  claim @is_rerigged(old self) and identical(@engine, engine)
  claim @pressure() == old @pressure()

  @engine = engine
}

// The programme is at its start, and nothing else is different.
pub spec fn Mountain.has_begun_programme(self, earlier: Mountain) -> Bool {
  identical(self, Mountain { ..earlier, programme: 0 })
}

pub fn Mountain.begin_programme(edit self) {
  claim @has_begun_programme(old self)

  @programme = 0
}

// Where a lid will be after the next tick. One with no beam stays as it is.
spec fn Mountain.next_lid(self, beam: Beam) -> Lid {
  if Int(beam) >= @engine.beam_count { return @lid(beam) }
  @lever(beam).next_lid(@lid(beam), @cork.height, @is_stalled())
}

// The drag of the first `count` beams' ropes in the next tick.
spec fn Mountain.drag(self, count: Int) -> Int {
  Beam.all.sum(beam => if Int(beam) < min(count, @engine.beam_count) {
    @lever(beam).load(@next_lid(beam).lift, @cork.height)
  } else {
    0
  })
}

// The cork gets the pressure of this much gas, the weight that stands on it, the drag of each rope
// and the mountain's shaking. Nothing else touches it.
spec fn Mountain.pushes_cork_to(self, cork: Cork, gas: Int) -> Bool {
  pressure = @pressure_of(gas)
  load = @drag(most_beams)
  if not (0 <= pressure <= Int.max_value() and 0 <= load <= Int.max_value()) { return false }
  forces = Forces { pressure, ballast: @engine.tons_at(:cork_top), load, shaking: @temper }
  @cork.pushed(forces) returns _ and cork == @cork.pushed(forces)
}

// The gas that this pressure would drive under the first `count` lids in the next tick.
spec fn Mountain.outflow(self, count: Int, pressure: Int) -> Int {
  Beam.all.sum(beam => if Int(beam) < min(count, @engine.beam_count) {
    pressure * @next_lid(beam).lift * @nature.vents[Int(beam)].bore / 1_000_000_000
  } else {
    0
  })
}

// How much of this gas the vents and the crater leave inside.
spec fn Mountain.retained(self, gas: Int) -> Int {
  left = max(0, gas - @outflow(most_beams, @pressure_of(gas)))
  if @cork.seating == :gone { left - left.ceil_div(60) } else { left }
}

// This is what a tick makes of `earlier`, whatever has become of the smoke.
pub spec fn Mountain.follows(self, earlier: Mountain) -> Bool {
  opaque

  if not (earlier.inflow() returns _) { return false }
  gas = earlier.gas.inside + earlier.inflow()
  identical(@nature, earlier.nature)
    and identical(@engine, earlier.engine)
    and (every beam: Beam { @lid(beam) == earlier.next_lid(beam) })
    and @gas.inside == earlier.retained(gas)
    and earlier.pushes_cork_to(@cork, gas)
    and next_temper(earlier.temper, @cork) returns _
    and @temper == next_temper(earlier.temper, @cork)
    and @stalled_ticks == (if @is_stalling() { earlier.stalled_ticks + 1 } else { 0 })
    and @ticks == earlier.ticks + 1
    and @programme == next_programme(earlier.programme, @cork, @temper)
}

// They're the same in everything but the gas that has already left them.
pub spec fn Mountain.is_like(self, other: Mountain) -> Bool {
  identical(@nature, other.nature)
    and identical(@engine, other.engine)
    and (every beam: Beam { @lid(beam) == other.lid(beam) })
    and @gas.inside == other.gas.inside
    and @cork == other.cork
    and @temper == other.temper
    and @stalled_ticks == other.stalled_ticks
    and @ticks == other.ticks
    and @programme == other.programme
}

// The smoke has no say in what happens next, so a copy that blows no rings keeps in step.
pub proof fn stay_alike(one: Mountain, other: Mountain, next: Mountain, other_next: Mountain) {
  require one.is_like(other), next.follows(one), other_next.follows(other)
  claim next.is_like(other_next)

  prove every beam: Beam { one.next_lid(beam) == other.next_lid(beam) }
  prove one.drag(most_beams) == other.drag(most_beams)

  gas = one.gas.inside + one.inflow()
  prove one.retained(gas) == other.retained(gas)
}

pub fn Mountain.tick(edit self, blows_rings: Bool) {
  claim @follows(old self)

  spec inflow = old @inflow()
  claim @gas.entered == old @gas.entered + inflow
  claim identical(@engine, old @engine)
  claim if old @cork.seating == :gone { @cork == old @cork }

  // Time never starts a programme. One runs on for two minutes, or until a jam or a gallop.
  claim if old @programme is some(elapsed)
      and elapsed + 1 < 120 * ticks_per_second
      and @cork.seating == :free
      and @temper == 0 {
    @programme == elapsed + 1
  } else {
    @programme is none
  }

  // A cork that isn't already rising only rises if the gas outweighs it and its ballast. With no
  // taut rope to drag on it, one that isn't already sinking only sinks if the gas is too weak.
  spec surplus = (old self).pressure_of(old @gas.inside + inflow) - old @cork.burden(@ballast())
  claim if @cork.height > old @cork.height { old @cork.speed > 0 or surplus > 0 }
  claim if @cork.height < old @cork.height {
    old @cork.speed < 0 or surplus < 0 or any beam: Beam {
      Int(beam) < @engine.beam_count and (old self).lever(beam).pull(old @cork.height) > 0
    }
  }

  // A lid rises only while a taut rope joins its beam to the cork.
  claim every beam: Beam {
    if @lift(beam) > old @lift(beam) {
      @engine.part_at(:inner_end(beam)) is not none
        and (old self).lever(beam).pull(old @cork.height) > 0
    }
  }

  // In a stall, no lid stays up whose tag is above the cork. Nothing else starts one sinking.
  claim every beam: Beam {
    if old @is_stalled() and old @cork.height < @engine.setting(beam).tag * foot {
      @lift(beam) == 0 or @lift(beam) < old @lift(beam)
    }
  }

  claim every beam: Beam {
    if @lid(beam).is_sinking { old @lid(beam).is_sinking or old @is_stalled() }
  }

  // No gas gets past a shut lid.
  claim every beam: Beam {
    if @lift(beam) == 0 {
      @gas.plumes[Int(beam)].escaped == old @gas.plumes[Int(beam)].escaped
    }
  }

  // Nor does any get past the cork.
  claim if old @cork.seating != :gone {
    @gas.plumes[crater].escaped == old @gas.plumes[crater].escaped
  }

  // What does escape is fresh smoke at its own opening, by the clock that the page draws it by.
  claim @ticks == old @ticks + 1
  claim every outlet: Outlet {
    @gas.plumes[outlet].shows_all_since(old @gas.plumes[outlet], old @ticks)
  }

  // With the cork in and every lid shut, all that enters stays inside.
  claim if old @cork.seating != :gone and every beam: Beam { @lift(beam) == 0 } {
    @gas.inside - old @gas.inside == @gas.entered - old @gas.entered
  }

  @gas.admit(@inflow())
  pressure = @pressure()
  spec filled = self
  prove every beam: Beam { filled.next_lid(beam) == (old self).next_lid(beam) }
  load = @work_beams(pressure)
  prove load == (old self).drag(most_beams)
  prove filled.outflow(most_beams, pressure) == (old self).outflow(most_beams, pressure)
  if @cork.seating == :gone { @gas.release(crater, @gas.inside.ceil_div(60)) }
  prove @gas.inside == (old self).retained(filled.gas.inside)

  @cork = @cork.pushed(Forces { pressure, ballast: @ballast(), load, shaking: @temper })
  prove (old self).pushes_cork_to(@cork, filled.gas.inside)
  @temper = next_temper(@temper, @cork)
  @stalled_ticks = if @is_stalling() { @stalled_ticks + 1 } else { 0 }
  @programme = next_programme(@programme, @cork, @temper)
  @gas.drift(@ticks, blows_rings)
  @ticks += 1
}

// Works every beam, and returns the drag of all their ropes.
fn Mountain.work_beams(edit self, pressure: Count) -> Count {
  claim @has_worked(most_beams, old self, pressure) and result == (old self).drag(most_beams)

  var load: Count = 0
  for done, beam in @engine.beams() {
    invariant @has_worked(done, old self, pressure) and load == (old self).drag(done)

    load += @work(beam, pressure)
  }

  load
}

// The first `count` beams have moved their lids and let out their gas, and that's all.
spec fn Mountain.has_worked(self, count: Int, earlier: Mountain, pressure: Int) -> Bool {
  identical((@nature, @engine), (earlier.nature, earlier.engine))
    and (@cork, @temper, @ticks) == (earlier.cork, earlier.temper, earlier.ticks)
    and (@stalled_ticks, @programme) == (earlier.stalled_ticks, earlier.programme)
    and @gas.entered == earlier.gas.entered
    and @gas.inside == max(0, earlier.gas.inside - earlier.outflow(count, pressure))
    and @gas.plumes[crater] == earlier.gas.plumes[crater]
    and every beam: Beam {
      (plume, was) = (@gas.plumes[Int(beam)], earlier.gas.plumes[Int(beam)])
      if Int(beam) < count {
        @lid(beam) == earlier.next_lid(beam)
          and plume.is_fed(was)
          and (@lift(beam) > 0 or plume.escaped == was.escaped)
      } else {
        @lid(beam) == earlier.lid(beam) and plume == was
      }
    }
}

// Moves one lid and lets gas out under it. Returns the drag of its rope on the cork.
fn Mountain.work(edit self, beam: Beam, pressure: Count) -> Count {
  lever = @lever(beam)
  lid = lever.next_lid(@lid(beam), @cork.height, @is_stalled())
  @lids[Int(beam)] = lid
  @gas.release(Int(beam), pressure * lid.lift * @nature.vents[Int(beam)].bore / 1_000_000_000)
  lever.load(lid.lift, @cork.height)
}

fn Mountain.is_stalling(self) -> Bool {
  -stalling_speed < @cork.speed < stalling_speed and Beam.all.any(beam => @lift(beam) > 0)
}

fn next_temper(temper: Count, cork: Cork) -> Count {
  if cork.seating == :free and cork.height > gallop_line * foot {
    (temper + 2).clamp(startled_temper, worst_temper)
  } else {
    max(0, temper - 2)
  }
}

fn next_programme(programme: Elapsed?, cork: Cork, temper: Count) -> Elapsed? {
  elapsed = try programme
  if cork.seating == :free and temper == 0 { Elapsed.of(elapsed + 1) } else { none }
}
