# Reviews

## 2027-01-08, after "Put it back" (d6ee82c)

One small bug, in the layout. No panic, false verdict or lost part was found. Times are the mountain's own, and each case starts with the Professor's answer, rigged before the clock starts.

### Bug: on a narrow phone, a press of "Put it back" moves the other controls

- **Input:** a touch screen of 344 by 882, or 320 by 693. On I, slide the pivot to ×0.67 at 60 s. Pause at 90 s, when the margin says "It stalls with a lid open". With that advice and the button both in view, tap the button.
- **Right answer:** nothing else moves. The ticket and README.md both say "No other control moves as it comes and goes".
- **What it did:** "On to", the beam's tab, both sliders and all three lists jumped up by 21 px, which is more than half a row. It also happens in a desktop window 360 px wide. It didn't on touch screens of 360, 375 or 390 px. That's in Chromium, with Liberation Serif.

### For the owner to decide

These follow the rules as they're written, but could hurt a player.

1. **An engine that wheezes can replace the one that "Put it back" remembers.** On VI, exchange the whale and the elephant at 65 s, and wait. At 75 s the margin says "It will keep", and the button goes. At 89 s it says "It stalls with a lid open, and only leaks". From then to 365 s, "In a row" never passes 1 of 5 and the button never returns, so one edit has cost the player the good engine. "It will keep" only rules out a jam, a gallop and a launch. Should it, or the remembering, also ask that the mountain goes on breathing?
2. **A press can bring a warning that blames the engine that was passed.** On I, slide the pivot to ×3.00 at 60 s, and press at 64 s. The margin says of the Professor's own answer "it will jam. Raise the tags a little, or slide a pivot away from the cork". The jam is left over from the meddling. After one random edit and up to 15 s, 35 of 1,084 verdicts on a press were warnings. Should that warning have its own words?
3. **A second choice in a list of parts undoes the first, however long ago it was made.** On VI, choose the elephant for A, which sends the whale to B. Leave the focus there, watch for 30 s, and choose the anvil. B, which isn't on the workbench, goes back to the elephant, and the whale goes to the stores.
4. **The two gaps in saving that README.md names are real, but hard to meet.** With two windows forced to win medals in the same millisecond, both announced theirs, and one was gone after a reload, in 8 tries of 8. With the saved register cut short by one character, it opened empty.

### What was tried, and held

- **The rules, in a program that isn't committed.** In 1,772 presses after a random edit, the engine was the remembered one and the gas was unchanged, and each verdict matched five minutes of waiting. In 18,000 drawn states of play, the Professor's answer always tamed an untamed volcano within two minutes, unless the cork was thrown. In 18,000 more, the margin never went on saying "breathes" or "broods" for two minutes with nothing happening. His postscript won all of 3,600 inspections, and each of his answers kept for two hours.
- **The built page, in Chromium.** A press by mouse, touch and keyboard, by a double click, with Enter held, in the middle of a drag, in an inspection, a jam and a gallop, and with the real clock. Fourteen sizes of screen while the mountain breathes. An hour of Her Immensity's time at Hurry. With the processor slowed six times, a press on VI took 0.3 s.
- **Saving.** Two tabs on one volcano, storage that's full or blocked, and twelve kinds of damaged engine.
- **The claims.** Six slips were planted in a copy, and `stet prove` passed with all of them in: an extra edit in the button's handler, a medal entered at half its score, a launch that empties the register, a touch that's forgotten before its breath ends, a volcano's depth ignored, and a shallow breath taken for breathing. README.md now says that those jobs are only tested.

No other browser, and no real phone, was tried.
