// The parts that an engine is built from, and the places where they can go.
import json { Json }

pub type Kind = rope | weight
pub type Tons = Int where 0 <= it <= 18

// How many feet a rope stretches before it has the strength to unstick a lid.
pub type Give = Int where 0 <= it <= 24

// There's one of each in the world.
pub table Part | label: Str     | kind: Kind | tons: Tons | give: Give {
  chain        | "Chain"        | :rope      | 0          | 8
  hawser       | "Hawser"       | :rope      | 0          | 13
  bell_rope    | "Bell rope"    | :rope      | 0          | 18
  rubber       | "India rubber" | :rope      | 0          | 24
  anvil        | "Anvil"        | :weight    | 3          | 0
  piano        | "Piano"        | :weight    | 6          | 0
  bell         | "Bell"         | :weight    | 9          | 0
  elephant     | "Elephant"     | :weight    | 12         | 0
  whale        | "Whale"        | :weight    | 18         | 0
}

pub Part is Json

// Each beam works the lid of one vent.
pub table Beam | letter: Str {
  a            | "A"
  b            | "B"
  c            | "C"
  d            | "D"
}

pub Beam is Json

// A beam's inner end takes a rope from the cork, and its outer end takes a counterweight.
pub type Place = stores | inner_end(Beam) | outer_end(Beam) | cork_top
pub Place is Json

pub table suits(kind: Kind, place: Place) -> Bool {
  _       | :stores       => true
  :rope   | :inner_end(_) => true
  :weight | :outer_end(_) => true
  :weight | :cork_top     => true
  _       | _             => false
}

pub fn Part.detail(self) -> Text {
  match @kind {
    :rope => "stretches {@give} ft"
    :weight => "{@tons} tons"
  }
}
