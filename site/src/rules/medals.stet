// The Society's medals. A volcano has one just if it has a best score.
import ./units { Count }

import json { Json }

// The browser may hand back any figures at all.
must not panic

pub type Medals { best_scores: Map<Text, Count> = Map() }
  // No medal is ever taken back, and no score is lowered.
  claim every method {
    every volcano: Text {
      if (old self).best_score(volcano) is some(earlier) {
        @best_score(volcano) is some(later) and later >= earlier
      }
    }
  }

pub Medals is Json

pub fn Medals.new() -> Medals { Medals {} }

pub fn Medals.best_score(self, name: Str) -> Count? { @best_scores.get(name) }

pub fn Medals.note(edit self, name: Str, score: Count) {
  claim @best_score(name) == max(score, (old @best_score(name)) else 0)
  claim every other: Text {
    other == name or @best_score(other) == (old self).best_score(other)
  }

  @best_scores[name] = max(score, @best_score(name) else 0)
}
