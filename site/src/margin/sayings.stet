// The engineer's remarks. Each list grows grander as it goes, and later volcanoes start further on.
import ../rules/attempt { Milestone }
import ../rules/inspection { Finding }
import ../rules/volcanoes { volcanoes }

// There's one for every breath that the six volcanoes ask for.
const on_breathing: List<Text> = [
  "Hm.",
  "It did it again.",
  "Works. Must tell Mother.",
  "A respectable breath, for a hill.",
  "The livestock appear to enjoy the motion.",
  "I believe this is what is meant by Engineering.",
  "Two vents, one sigh. The vicar has removed his hat.",
  "The village now sets its clocks by us.",
  "Watt merely had a kettle.",
  "Canute, I now see, lacked a counterweight.",
  "Sheep are being driven here from other counties, to look.",
  "Archimedes asked for a place to stand. I have had one built.",
  "The tides may continue. I have no objection.",
  "It inhales, and barometers bow in Lisbon.",
  "The Pyramids, it should be noted, do not go up and down.",
  "Poets have come. I have put them on the ropes.",
  "Vulcan has written, asking whether there is a vacancy.",
  "Hush. The Earth is breathing.",
  "Let the continents drift. I shall know where to find them.",
  "Saturn is thought to have got the idea from us.",
  "The spheres have paused in their music, to listen.",
  "And the deep said, I would rise; and I said, By all means, seventy feet.",
]

// Each of these has one for every volcano.
const on_arriving: List<Text> = [
  "Cork fits. Back by lunch.",
  "A larger mountain, but I have brought a larger pencil.",
  "The Society doubts me. The Society is downhill.",
  "Nature abhors a vacuum, and is beginning to dislike me.",
  "I do not so much arrive at a mountain as befall it.",
  "Posterity, you may now begin taking notes.",
]

const on_fretting: List<Text> = [
  "Sounds like a spaniel.",
  "I have heard better from a harmonium.",
  "This is not breathing. It is tutting.",
  "I did not cross two oceans to build a teapot.",
  "Is this the voice that shook Pompeii?",
  "Deeper, madam. History is listening at the door.",
]

const on_galloping: List<Text> = [
  "Tea spilt.",
  "The mountain has broken into a canter.",
  "The Aunts have bolted. It is a terrible thing to see.",
  "We have overtaken the mail train.",
  "Hannibal only crossed his Alps. I have ridden mine.",
  "Four horsemen have drawn aside to let us pass.",
]

const on_jamming: List<Text> = [
  "Gone quiet. Probably fine.",
  "Perfect silence. The birds are packing.",
  "They are not angry, they say. Only disappointed.",
  "Such a stillness must have preceded the invention of noise.",
  "Let us pray, at a brisk walk, away from here.",
  "Creation holds its breath, and I fear that it means to use it.",
]

const on_erupting: List<Text> = [
  "Oh.",
  "A valuable result in ballistics.",
  "Lesser engineers fail downward.",
  "I have not lost a cork. The heavens have gained one.",
  "Few clergy have sent anything so far in that direction.",
  "There are now two moons. You are welcome.",
]

const on_failing: List<Text> = [
  "They have left their sandwiches.",
  "I had not known that Fellows could run.",
  "The Aunts were not at home to callers.",
  "Galileo, too, had trouble with a committee.",
  "It is the Society that has been tried, and found wanting.",
  "They came to weigh the Infinite, and have lost their hats.",
]

const on_passing: List<Text> = [
  "“Adequate.” Shall not tell Mother.",
  "One of them nodded. He may have been asleep.",
  "We are to be a footnote. It will be a long one.",
  "Newton was also thought merely promising.",
  "Many are called satisfactory, but few are chosen.",
  "The Sun has no medal either, and continues to rise.",
]

const on_winning: List<Text> = [
  "It is quite heavy. Mother has it.",
  "I shall wear it only on weekdays and Sundays.",
  "The Society has come uphill, and on its knees.",
  "I have consented to let the Moon keep her tides.",
  "Canonization is, I gather, a formality.",
  "The firmament has moved up, to make room for the medal.",
]

pub fn remark_on_finding(rank: Int, finding: Finding) -> Text {
  match finding {
    :jammed(_) | :galloped(_) => on_failing[rank]
    :passed => on_passing[rank]
    :medal(_) => on_winning[rank]
  }
}

// `rank` is the volcano's position, from 0. Breaths beyond those it asks for pass without remark.
pub fn remark(rank: Int, milestone: Milestone) -> Text? {
  match milestone {
    :arrived => on_arriving[rank]
    :fretted => on_fretting[rank]
    :galloped => on_galloping[rank]
    :jammed => on_jamming[rank]
    :erupted => on_erupting[rank]
    :breathed(count) if count > volcanoes[rank].breaths => none
    :breathed(count) => on_breathing[volcanoes[..rank].sum(volcano => volcano.breaths) + count - 1]
  }
}

expect on_breathing.size == volcanoes.sum(volcano => volcano.breaths)

expect [on_arriving, on_fretting, on_galloping, on_jamming, on_erupting].all(
  sayings => sayings.size == volcanoes.size
)

expect [on_failing, on_passing, on_winning].all(sayings => sayings.size == volcanoes.size)
