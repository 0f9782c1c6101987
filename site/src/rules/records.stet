// What's remembered of each volcano from one visit to the next.
import ./units { Count }

import json { Json }

// The browser may hand back any figures at all.
must not panic

pub data Record { is_tamed: Bool = false, corks_lost: Count = 0, highest: Count = 0 }
pub Record is Json

spec fn Record.keeps(self, earlier: Record) -> Bool {
  (@is_tamed or not earlier.is_tamed)
    and @corks_lost >= earlier.corks_lost
    and @highest >= earlier.highest
}

pub type Records { by_volcano: Map<Text, Record> = Map() }
  // Nothing that has been entered is ever taken back.
  claim every method {
    every volcano: Text { @about(volcano).keeps((old self).about(volcano)) }
  }

pub Records is Json

pub fn Records.new() -> Records { Records {} }

pub fn Records.about(self, name: Str) -> Record { @by_volcano.get(name) else Record {} }

pub fn Records.note_taming(edit self, name: Str) {
  claim @about(name) == Record { ..old @about(name), is_tamed: true }
  claim every other: Text { other == name or @about(other) == (old self).about(other) }

  @by_volcano.get_or_insert(name, Record {}).is_tamed = true
}

pub fn Records.note_launch(edit self, name: Str, altitude: Count) {
  claim @about(name).highest == max(altitude, old @about(name).highest)
  claim @about(name).corks_lost == min(old @about(name).corks_lost + 1, Int.max_value())
  claim every other: Text { other == name or @about(other) == (old self).about(other) }

  // Losing a cork never costs anyone a volcano that they've tamed.
  claim every other: Text { @about(other).is_tamed == (old self).about(other).is_tamed }

  edit record = @by_volcano.get_or_insert(name, Record {})
  record.corks_lost = record.corks_lost.saturating_add(1)
  record.highest = max(record.highest, altitude)
}
