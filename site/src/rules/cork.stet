// The cork, which rides on the gas like a piston.
import ./parts { Tons }
import ./units { Count, Height, foot, throat_length, ticks_per_second, ton }

const cork_tons = 40
const starting_height: Height = 15 * foot

// Each jam wedges the cork harder than the last, unless it has been free for a while in between.
const grip_per_jam: Int = 30 * ton
const recovery_time: Int = 15 * ticks_per_second

pub type Seating = free | jammed | gone

// All that touches the cork. The load is the drag of its ropes, and shaking loosens its fit.
pub data Forces { pressure: Count, ballast: Tons, load: Count, shaking: Count }

pub type Cork {
  pub readonly height: Height = starting_height,
  pub readonly speed: Int = 0,
  pub readonly seating: Seating = :free,
  pub readonly jams: Count = 0,
  ticks_free: Count = 0,
}
  claim if @seating == :jammed { @height == 0 and @speed == 0 }

pub fn Cork.new() -> Cork { Cork {} }

// The pressure that would just hold it up. The throat resists more, the farther out it gets.
pub fn Cork.burden(self, ballast: Tons) -> Count {
  // That's its own forty tons and the ballast, and up to forty more at the top of the throat.
  claim result == (40 + ballast) * ton + 40 * ton * @height / throat_length

  (cork_tons + ballast) * ton + @height / 25
}

// The pressure that it would take to free it from a jam.
pub fn Cork.breaking_pressure(self, ballast: Tons) -> Count {
  @burden(ballast) + grip_per_jam * (@jams + 1)
}

// The cork after one tick under these forces.
pub fn Cork.pushed(self, forces: Forces) -> Cork {
  // A free cork jams just when it reaches the bottom, and is thrown just when it reaches the top.
  claim if @seating == :free {
    (result.seating == :jammed) == (result.height == 0)
      and (result.seating == :gone) == (result.height == 100 * foot)
  }

  var cork = self
  cork.tick(forces)
  cork
}

fn Cork.tick(edit self, forces: Forces) {
  // Only the gas lifts it, and only its burden and its ropes bring it down.
  spec push = forces.pressure - old @burden(forces.ballast) - forces.load
  claim if @height > old @height { old @speed > 0 or push > 0 }
  claim if @height < old @height { old @speed < 0 or push < 0 }
  claim if @speed > max(0, old @speed) { push > 0 }
  claim if @speed < min(0, old @speed) { push < 0 }

  if @seating == :jammed and forces.pressure > @breaking_pressure(forces.ballast) {
    @seating = :free
  }

  if @seating != :free { return }
  @accelerate(forces)
  @height = (@height + @speed).clamp(0, throat_length)
  @ticks_free += 1
  if @ticks_free >= recovery_time { @jams = 0 }
  if @height == 0 { @jam() }
  if @height == throat_length { @seating = :gone }
}

fn Cork.accelerate(edit self, forces: Forces) {
  require @seating == :free

  push = forces.pressure - @burden(forces.ballast) - forces.load
  @speed += push * 3 / (2 * (cork_tons + forces.ballast))

  friction_per_thousand = 200 - min(forces.shaking, 500) * 180 / 500
  @speed -= @speed * friction_per_thousand / 1000
}

fn Cork.jam(edit self) {
  require @height == 0

  @speed = 0
  @seating = :jammed
  @jams += 1
  @ticks_free = 0
}
