// The volcanoes, each with its parts and one way to tame it.
import ./engine { Edit, Pivot, TagHeight }
import ./nature { Nature, Vent }
import ./parts { Beam, Part }
import ./units { Count }

pub data Rigging { rope: Part, weight: Part, pivot: Pivot, tag: TagHeight }

// What to change in an answer to win the medal: as the surge begins, and as it ends.
pub data Postscript { at_surge: List<Edit>, after_surge: List<Edit> }

// It asks for `breaths` in a row, each `depth` feet deep. `answer` has a rigging for each beam.
pub data Volcano {
  key numeral: Text,
  name: Text,
  character: Text,
  nature: Nature,
  supplied: List<Part>,
  depth: Count,
  breaths: Count,
  answer: List<Rigging>,
  postscript: Postscript,
}

pub fn Volcano.answer_as_edits(self) -> List<Edit> {
  var changes = List<Edit>()
  for i, rigging in @answer {
    beam = Beam.all[i]
    changes.push(:move(rigging.rope, :inner_end(beam)))
    changes.push(:move(rigging.weight, :outer_end(beam)))
    changes.push(:slide(beam, rigging.pivot))
    changes.push(:set_tag(beam, rigging.tag))
  }

  for part in @supplied {
    is_used = @answer.any(rigging => rigging.rope == part or rigging.weight == part)
    if not is_used { changes.push(:move(part, :stores)) }
  }

  changes
}

pub fn Volcano.rank(self) -> Int {
  volcanoes.find_where(other => other.numeral == @numeral) else panic("every volcano is listed")
}

pub fn Volcano.next(self) -> Volcano? { volcanoes.get(@rank() + 1) }

pub const volcanoes: List<Volcano> = [
  Volcano {
    numeral: "I",
    name: "Little Hiccup",
    character: "A beginner's volcano. It has only ever destroyed the one village.",
    nature: Nature { flow: 110, surge: 300, lull: 50, vents: [Vent { bore: 60, lid_tons: 20 }] },
    supplied: [:bell_rope, :anvil],
    depth: 30,
    breaths: 3,
    answer: [Rigging { rope: :bell_rope, weight: :anvil, pivot: 42, tag: 65 }],
    postscript: Postscript { at_surge: [:slide(:a, 40)], after_surge: [] },
  },
  Volcano {
    numeral: "II",
    name: "Mount Grumble",
    character: "The stores have sent a chain, which hardly stretches, and a good deal of livestock.",
    nature: Nature { flow: 120, surge: 250, lull: 40, vents: [Vent { bore: 70, lid_tons: 22 }] },
    supplied: [:chain, :anvil, :piano, :elephant, :whale],
    depth: 35,
    breaths: 3,
    answer: [Rigging { rope: :chain, weight: :elephant, pivot: 30, tag: 65 }],
    postscript: Postscript { at_surge: [:slide(:a, 33)], after_surge: [] },
  },
  Volcano {
    numeral: "III",
    name: "The Two Aunts",
    character: "Two narrow vents, pursed in disapproval. They do best when they sigh together.",
    nature: Nature {
      flow: 170,
      surge: 175,
      lull: 40,
      vents: List.filled(2, Vent { bore: 20, lid_tons: 20 }),
    },
    supplied: [:hawser, :bell_rope, :anvil, :piano, :bell],
    depth: 40,
    breaths: 3,
    answer: [
      Rigging { rope: :hawser, weight: :piano, pivot: 32, tag: 70 },
      Rigging { rope: :bell_rope, weight: :bell, pivot: 28, tag: 70 },
    ],
    postscript: Postscript { at_surge: [:slide(:a, 25)], after_surge: [:slide(:b, 48)] },
  },
  Volcano {
    numeral: "IV",
    name: "Old Unfaithful",
    character: "Its gas comes in tides. An engine that suits the flood may jam it at the ebb.",
    nature: Nature {
      flow: 150,
      tide: 60,
      surge: 200,
      lull: 40,
      vents: [Vent { bore: 45, lid_tons: 24 }, Vent { bore: 25, lid_tons: 20 }],
    },
    supplied: [:chain, :rubber, :anvil, :bell, :elephant],
    depth: 45,
    breaths: 4,
    answer: [
      Rigging { rope: :rubber, weight: :bell, pivot: 40, tag: 70 },
      Rigging { rope: :chain, weight: :anvil, pivot: 39, tag: 70 },
    ],
    postscript: Postscript { at_surge: [:slide(:b, 27)], after_surge: [:move(:bell, :stores)] },
  },
  Volcano {
    numeral: "V",
    name: "The Archbishop",
    character: "Inexhaustible hot air under very heavy lids. It must be taught to take its time.",
    nature: Nature {
      flow: 400,
      surge: 150,
      lull: 30,
      vents: List.filled(3, Vent { bore: 36, lid_tons: 29 }),
    },
    supplied: [:chain, :hawser, :bell_rope, :anvil, :piano, :elephant, :whale],
    depth: 40,
    breaths: 4,
    answer: [
      Rigging { rope: :chain, weight: :piano, pivot: 30, tag: 70 },
      Rigging { rope: :bell_rope, weight: :whale, pivot: 34, tag: 70 },
      Rigging { rope: :hawser, weight: :elephant, pivot: 30, tag: 70 },
    ],
    postscript: Postscript {
      at_surge: [:move(:whale, :outer_end(:c)), :slide(:b, 31)],
      after_surge: [:move(:whale, :stores)],
    },
  },
  Volcano {
    numeral: "VI",
    name: "Her Immensity",
    character: "Four vents, a tide, and all that we own. She breathes very deeply or not at all.",
    nature: Nature {
      flow: 300,
      tide: 20,
      surge: 150,
      lull: 40,
      vents: List.filled(4, Vent { bore: 22, lid_tons: 25 }),
    },
    supplied: Part.all,
    depth: 50,
    breaths: 5,
    answer: [
      Rigging { rope: :chain, weight: :whale, pivot: 34, tag: 70 },
      Rigging { rope: :rubber, weight: :elephant, pivot: 38, tag: 70 },
      Rigging { rope: :bell_rope, weight: :bell, pivot: 30, tag: 70 },
      Rigging { rope: :hawser, weight: :piano, pivot: 28, tag: 70 },
    ],
    postscript: Postscript { at_surge: [:move(:anvil, :cork_top)], after_surge: [:slide(:b, 64)] },
  },
]
