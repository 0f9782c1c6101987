// A volcano with its cork and its engine, from one tick to the next.
import ./cork { Cork, Forces }
import ./engine { Edit, Engine }
import ./gas { Gas, crater }
import ./lever { Lever, Lift }
import ./nature { Nature }
import ./parts { Beam, Part, Tons }
import ./units { Count, foot, throat_length }

// A cork above this many feet sets the mountain galloping.
pub const gallop_line = 75

// The chamber holds as much as this length of the throat.
const chamber_size: Int = 100 * foot

pub const worst_temper = 2000
const startled_temper = 400

pub type Mountain {
  pub readonly nature: Nature,
  pub readonly engine: Engine,
  pub readonly gas: Gas,
  pub readonly cork: Cork,
  pub readonly temper: Count = 0,
  pub readonly ticks: Count = 0,
  lifts: [Lift; 4] = [0; 4],
}
  claim @engine.beam_count == @nature.vents.size

pub fn Mountain.new(nature: Nature, supplied: [Part]) -> Mountain {
  corked(nature, Engine(nature.vents.size, supplied))
}

pub fn Mountain.recorked(self) -> Mountain { corked(@nature, @engine) }

// It starts with just enough gas to float the cork and whatever is on it.
fn corked(take nature: Nature, take engine: Engine) -> Mountain {
  require engine.beam_count == nature.vents.size

  cork = Cork()
  gas = Gas(cork.burden(engine.tons_at(:cork_top)) * (chamber_size + cork.height) / chamber_size)
  Mountain { nature, engine, gas, cork }
}

// The pressure, as the force that it puts on the cork.
pub fn Mountain.pressure(self) -> Count {
  @gas.inside * chamber_size / (chamber_size + @cork.height)
}

pub fn Mountain.lift(self, beam: Beam) -> Lift { @lifts[Int(beam)] }

pub fn Mountain.ballast(self) -> Tons { @engine.tons_at(:cork_top) }

// A departing cork parts its ropes.
pub fn Mountain.lever(self, beam: Beam) -> Lever {
  Lever {
    rope: if @cork.seating == :gone { none } else { @engine.part_at(:inner_end(beam)) },
    setting: @engine.setting(beam),
    imbalance: @nature.vents[Int(beam)].lid_tons - @engine.tons_at(:outer_end(beam)),
  }
}

// Nothing but the engine is different: not the gas, the cork, a lid or the clock.
pub spec fn Mountain.is_rerigged(self, earlier: Mountain) -> Bool {
  identical(self, Mountain { ..earlier, engine: @engine })
}

pub fn Mountain.apply(edit self, change: Edit) {
  claim @is_rerigged(old self) and @engine.is_edited(old @engine, change)
  claim @pressure() == old @pressure()

  @engine.apply(change)
}

pub fn Mountain.tick(edit self, blows_rings: Bool) {
  claim identical(@engine, old @engine)
  claim if old @cork.seating == :gone { @cork == old @cork }

  // A lid rises only while a taut rope joins its beam to the cork.
  claim every beam: Beam {
    if @lift(beam) > old @lift(beam) {
      @engine.part_at(:inner_end(beam)) is not none
        and (old self).lever(beam).pull(old @cork.height) > 0
    }
  }

  // No gas gets past a shut lid.
  claim every beam: Beam {
    if @lift(beam) == 0 {
      @gas.plumes[Int(beam)].escaped == old @gas.plumes[Int(beam)].escaped
    }
  }

  // With the cork in and every lid shut, all that enters stays inside.
  claim if old @cork.seating != :gone and every beam: Beam { @lift(beam) == 0 } {
    @gas.inside - old @gas.inside == @gas.entered - old @gas.entered
  }

  @gas.admit(@nature.inflow(@ticks, @temper))
  pressure = @pressure()
  var load: Count = 0
  for beam in @engine.beams() { load += @work(beam, pressure) }
  if @cork.seating == :gone { @gas.release(crater, @gas.inside.ceil_div(60)) }

  @cork.tick(Forces { pressure, ballast: @ballast(), load, shaking: @temper })
  @temper = next_temper(@temper, @cork)
  @gas.drift(@ticks, blows_rings)
  @ticks += 1
}

// Moves one lid and lets gas out under it. Returns the drag of its rope on the cork.
fn Mountain.work(edit self, beam: Beam, pressure: Count) -> Count {
  lever = @lever(beam)
  lift = lever.next_lift(@lift(beam), @cork.height)
  @lifts[Int(beam)] = lift
  @gas.release(Int(beam), pressure * lift * @nature.vents[Int(beam)].bore / 1_000_000_000)
  lever.load(lift, @cork.height)
}

fn next_temper(temper: Count, cork: Cork) -> Count {
  if cork.seating == :free and cork.height > gallop_line * foot {
    (temper + 2).clamp(startled_temper, worst_temper)
  } else {
    max(0, temper - 2)
  }
}
