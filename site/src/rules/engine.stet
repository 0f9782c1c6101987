// How the engine is rigged. This is all that a player can edit, and it knows nothing of gas.
import ./parts { Beam, Part, Place, Tons, suits }

import json { Json }

// A pivot's distance from the inner end, in hundredths of the beam.
pub const nearest_pivot = 25
pub const farthest_pivot = 65
pub type Pivot = Int where nearest_pivot <= it <= farthest_pivot

// How many times farther the lid moves than the cork, as it's written for the player.
pub fn leverage(pivot: Pivot) -> Text { (F64(100 - pivot) / F64(pivot)).to_fixed(2) }

// A beam's tag marks how many feet the cork has to rise to open its lid.
pub const lowest_tag = 25
pub const highest_tag = 90
pub const tag_step = 5
pub type TagHeight = Int where lowest_tag <= it <= highest_tag

pub type BeamCount = Int where 1 <= it <= 4

pub data Setting { pivot: Pivot, tag: TagHeight }

// Browsers have saved engines with this older word for a tag.
pub Setting is Json { tag as "trip" }

const first_setting = Setting { pivot: 55, tag: 80 }

pub type Edit = move(Part, Place) | slide(Beam, Pivot) | set_tag(Beam, TagHeight)

pub type Engine {
  pub readonly beam_count: BeamCount,
  pub readonly places: Map<Part, Place>,
  settings: [Setting; 4],
}
  // Every part is somewhere that suits it, and only the stores hold more than one.
  claim every part, place in @places { suits(part.kind, place) }
  // allow(slow-guard): there are only nine parts.
  claim every part, place in @places {
    every other, other_place in @places {
      part == other or place != other_place or place == :stores
    }
  }

  // No part is on a beam that hasn't been built, where it would be out of sight.
  claim every _, place in @places {
    if place is :inner_end(beam) | :outer_end(beam) { Int(beam) < @beam_count }
  }

pub Engine is Json { is_saved = true }

pub fn Engine.new(beam_count: BeamCount, supplied: [Part]) -> Engine {
  claim every part: Part { result.places.has(part) == supplied.has(part) }
  claim result.is_bare()

  var places = Map<Part, Place>()
  for part in supplied { places[part] = :stores }
  Engine { beam_count, places, settings: [first_setting; 4] }
}

pub spec fn Engine.is_bare(self) -> Bool {
  (every _, place in @places { place == :stores })
    and (every beam: Beam { @setting(beam) == first_setting })
}

pub spec fn Engine.has_parts_of(self, other: Engine) -> Bool {
  @beam_count == other.beam_count
    and every part: Part { @places.has(part) == other.places.has(part) }
}

// Whether a player could have rigged it, given so many beams and these parts.
pub fn Engine.could_be_made(self, beam_count: BeamCount, supplied: [Part]) -> Bool {
  @beam_count == beam_count
    and Part.all.all(part => @places.has(part) == supplied.has(part))
    and @settings.all(setting => setting.tag % tag_step == 0)
    and @settings[beam_count..].all(setting => setting == first_setting)
}

pub fn Engine.beams(self) -> List<Beam> {
  claim result.size == @beam_count
  claim every i, beam in result { Int(beam) == i }

  Beam.all.filter(beam => Int(beam) < @beam_count)
}

pub fn Engine.setting(self, beam: Beam) -> Setting { @settings[Int(beam)] }

pub fn Engine.part_at(self, place: Place) -> Part? {
  claim if result is some(part) { @places.get(part) == place }
  claim if result is none {
    every _, other in @places { other != place }
  }

  for part, other in @places {
    if other == place { return part }
  }

  none
}

pub fn Engine.tons_at(self, place: Place) -> Tons {
  claim if place != :stores {
    every part, other in @places { other != place or result == part.tons }
  }

  claim if every _, other in @places { other != place } { result == 0 }

  @part_at(place)?.tons else 0
}

pub fn Engine.accepts(self, part: Part, place: Place) -> Bool {
  // Any part that was supplied can be put away, and can go wherever its kind is of use.
  spec is_rope = @places.has(part) and part.kind == :rope
  spec is_weight = @places.has(part) and part.kind == :weight
  claim result == match place {
    :stores => is_rope or is_weight
    :cork_top => is_weight
    :inner_end(beam) => is_rope and Int(beam) < @beam_count
    :outer_end(beam) => is_weight and Int(beam) < @beam_count
  }

  is_built = match place {
    :inner_end(beam) | :outer_end(beam) => Int(beam) < @beam_count
    :stores | :cork_top => true
  }

  is_built and @places.has(part) and suits(part.kind, place)
}

// The edit has been made, and nothing else in the engine has moved.
pub spec fn Engine.is_edited(self, earlier: Engine, change: Edit) -> Bool {
  (every part: Part { @places.get(part) == earlier.place_after(change, part) })
    and (every beam: Beam { @setting(beam) == earlier.setting_after(change, beam) })
}

spec fn Engine.place_after(self, change: Edit, part: Part) -> Place? {
  if change is :move(moved, to) and @accepts(moved, to) {
    if part == moved { return to }
    if to != :stores and @places.get(part) == to { return @places.get(moved) }
  }

  @places.get(part)
}

spec fn Engine.setting_after(self, change: Edit, beam: Beam) -> Setting {
  match change {
    :slide(slid, pivot) if slid == beam => Setting { ..@setting(beam), pivot }
    :set_tag(tagged, tag) if tagged == beam => Setting { ..@setting(beam), tag }
    else => @setting(beam)
  }
}

pub fn Engine.apply(edit self, change: Edit) {
  claim @is_edited(old self, change)

  // The parts stay in their order, so `==` is enough to tell that nothing has changed.
  claim if self == old self { identical(self, old self) }

  // No edit makes a part or loses one.
  claim every part: Part { @places.has(part) == old @places.has(part) }

  match change {
    :move(part, place) => @move(part, place)
    :slide(beam, pivot) => @settings[Int(beam)].pivot = pivot
    :set_tag(beam, tag) => @settings[Int(beam)].tag = tag
  }
}

// If another part is there already, the two change places.
fn Engine.move(edit self, part: Part, to: Place) {
  claim if old @accepts(part, to) { @places.get(part) == to } else { identical(self, old self) }

  if not @accepts(part, to) { return }
  from = @places[part]
  if from == to { return }
  if to != :stores and @part_at(to) is some(other) { @places[other] = from }
  @places[part] = to
}
