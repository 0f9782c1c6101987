# Reviews

## 2027-01-08, a second look (80f7bee)

This one looked at the drawing, the dragging, the advice and the flight. It found two bugs that a player could mind, and a slight one. No panic, lost part or lost gas was found. Times are the mountain's own, and engines are rigged before the clock starts.

### Bug 1: on a phone held sideways, the drawing jumps twice a breath, and moves a tag that's being held

- **Input:** a touch screen of 780 by 360. On VI, rig the Professor's answer and let it run. At 70 s put a finger on tag A. Keep it there for half a second, and then move it one pixel sideways.
- **Right answer:** the tag stays at 70 ft, since the finger went neither up nor down. SPEC.md has the player make changes "while everything moves", and says "Parts move only when something connected moves them".
- **What it did:** the tag went to 90 ft, and that engine was saved. Held for five seconds from 70.5 s, it went to 45 ft, and the mountain wheezed. The gas caption goes from one line to two and back as "inside" passes 100,000, and each time the whole drawing jumps by 10 px. With no touch at all, it jumped 77 times between 52 and 345 s.
- **Where:** on all six volcanoes at that size, and on VI with the real clock too. It takes a narrow band of widths, which moves up as the figures grow: about 760 px in VI's first minute, 780 px until its sixth, and 795 px after that. A desktop window 600 px high has the same bands. It didn't happen on seven upright screens, or sideways at 667, 800, 812, 844 or 915 px, in seven minutes each. That's with Liberation Serif, and another font would move the bands.

### Bug 2: when the tags are too low, the margin only gives advice that can't work

- **Input:** on I, tie on the bell rope and hang the anvil. The margin says to drag the tag "below the red line", so drag it to 30 ft. Then do whatever the margin says.
- **Right answer:** it says to raise the tag, since nothing else can tame the volcano. With the tag at 25 or 30 ft, every pivot was tried with the anvil in each of its places, for five minutes each. None tamed it, and the deepest breath was 29 ft, where 30 is wanted. README.md says of a feeble engine that "The margin says what to change".
- **What it did:** from ×0.82 to ×1.22 it said "Slide a pivot toward the cork", and from ×1.33 to ×1.70 it said "Slide a pivot away from the cork". In none of those 246 engines did it say to raise the tag. It only ever spoke of the tag in a gallop, to say "Lower the tags".
- **Where:** the same goes for every engine on II at 35 ft or lower. On IV at 45 ft and VI at 50 ft, which is mid-chart, none of 1,500 drawn engines each was tamed in three minutes, or told to raise its tags.

### Bug 3, slight: an inspection's finding can move the workbench

- **Input:** at 1400 by 860, or on a phone of 390 by 800, rig V with the Professor's answer. Invite the Society at 60 s, scroll the margin to its foot, and wait for the jam at 140 s.
- **Right answer:** README.md says that no control moves as the countdown and the finding come and go.
- **What it did:** the pivot's slider dropped by 9 px, and went back seven seconds later. It stays still if the margin isn't scrolled by hand.

### For the owner to decide

1. **Scrolling the margin on a phone can edit the engine.** At 390 by 844, a swipe straight down that began on the pivot's slider scrolled the margin, and also moved the pivot from ×1.38 to ×0.75, which was saved. Any slider does that in Chromium, but these lie across the part of the screen that has to be scrolled. Before the first "It will keep", there's no "Put it back".
2. **A screen reader can't follow the Professor's pivots.** His letter says ×1.38, and the slider's spoken value for that is 42, which rises as the × figure falls.
3. **In a dark high-contrast mode, the drawing's ink is nearly black on black.** The cords from the beams to the lids, and the names of the parts in the stores, can hardly be seen.

### What was tried, and held

- **Random play on the built page.** There were 1,680 drags, runs of keys and waits, on all six volcanoes, by mouse and by touch, some with reduced motion. The caption always added up and never went back. The drawing, the stores, the workbench and the saved engine always agreed. Each of 51 launches had the same altitude on its certificate and in the margin, and the register had at least that.
- **The pointer.** Escape in a drag, a canceled touch, two mouse buttons at once, a drop on the margin, picking each of four ropes through a breath, and a double click on "Begin with" on nine screens.
- **The advice.** In 12,000 drawn engines with no ballast, it never blamed the ballast, and never said "Wait a moment" for over 20 s.
- **The rest.** Eight hours of the mountain's time on the opening screen, with no growth in memory to speak of. Dark mode. Going from one kept engine to another. A taming with the storage full, of which the page does warn.

Only Chromium was tried, and no real phone or screen reader. The last review's bug and questions are still open.

## 2027-01-08, after "Put it back" (d6ee82c)

One small bug, in the layout. No panic, false verdict or lost part was found. Times are the mountain's own, and each case starts with the Professor's answer, rigged before the clock starts.

### Bug: on a narrow phone, a press of "Put it back" moves the other controls

- **Input:** a touch screen of 344 by 882, or 320 by 693. On I, slide the pivot to ×0.67 at 60 s. Pause at 90 s, when the margin says "It stalls with a lid open". With that advice and the button both in view, tap the button.
- **Right answer:** nothing else moves. The ticket and README.md both say "No other control moves as it comes and goes".
- **What it did:** "On to", the beam's tab, both sliders and all three lists jumped up by 21 px, which is more than half a row. It also happens in a desktop window 360 px wide. It didn't on touch screens of 360, 375 or 390 px. That's in Chromium, with Liberation Serif.

### For the owner to decide

These follow the rules as they're written, but could hurt a player.

1. **An engine that wheezes can replace the one that "Put it back" remembers.** On VI, exchange the whale and the elephant at 65 s, and wait. At 75 s the margin says "It will keep", and the button goes. At 89 s it says "It stalls with a lid open, and only leaks". From then to 365 s, "In a row" never passes 1 of 5 and the button never returns, so one edit has cost the player the good engine. "It will keep" only rules out a jam, a gallop and a launch. Should it, or the remembering, also ask that the mountain goes on breathing?
2. **A press can bring a warning that blames the engine that was passed.** On I, slide the pivot to ×3.00 at 60 s, and press at 64 s. The margin says of the Professor's own answer "it will jam. Raise the tags a little, or slide a pivot away from the cork". The jam is left over from the meddling. After one random edit and up to 15 s, 35 of 1,084 verdicts on a press were warnings. Should that warning have its own words?
3. **A second choice in a list of parts undoes the first, however long ago it was made.** On VI, choose the elephant for A, which sends the whale to B. Leave the focus there, watch for 30 s, and choose the anvil. B, which isn't on the workbench, goes back to the elephant, and the whale goes to the stores.
4. **The two gaps in saving that README.md names are real, but hard to meet.** With two windows forced to win medals in the same millisecond, both announced theirs, and one was gone after a reload, in 8 tries of 8. With the saved register cut short by one character, it opened empty.

### What was tried, and held

- **The rules, in a program that isn't committed.** In 1,772 presses after a random edit, the engine was the remembered one and the gas was unchanged, and each verdict matched five minutes of waiting. In 18,000 drawn states of play, the Professor's answer always tamed an untamed volcano within two minutes, unless the cork was thrown. In 18,000 more, the margin never went on saying "breathes" or "broods" for two minutes with nothing happening. His postscript won all of 3,600 inspections, and each of his answers kept for two hours.
- **The built page, in Chromium.** A press by mouse, touch and keyboard, by a double click, with Enter held, in the middle of a drag, in an inspection, a jam and a gallop, and with the real clock. Fourteen sizes of screen while the mountain breathes. An hour of Her Immensity's time at Hurry. With the processor slowed six times, a press on VI took 0.3 s.
- **Saving.** Two tabs on one volcano, storage that's full or blocked, and twelve kinds of damaged engine.
- **The claims.** Six slips were planted in a copy, and `stet prove` passed with all of them in: an extra edit in the button's handler, a medal entered at half its score, a launch that empties the register, a touch that's forgotten before its breath ends, a volcano's depth ignored, and a shallow breath taken for breathing. README.md now says that those jobs are only tested.

No other browser, and no real phone, was tried.
