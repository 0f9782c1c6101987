# The Great Cork Engine

This is a game on a page of graph paper. A volcano is stopped with a cork the size of a cathedral, and you keep it in by rigging the cork's own heave to open the mountain's vents.

Vent too late, and the mountain gallops and may throw its cork. Vent too eagerly, and the cork sinks and jams. Get it right, and the mountain breathes. You tame a volcano by building an engine that takes a few deep, slow breaths in a row and would then keep going without you. There are six to tame, and each has a medal to win afterwards.

## Starting it

The game is written in Stet, whose pages are experimental. It has only been tried in Chromium, and never on a real phone or with a screen reader.

    stet run --watch    # serves the page at the address that it prints, and needs Node 22.15 or later
    stet test           # needs Chromium too
    stet prove
    stet release        # writes the site to site/dist

## A first game

The page opens on a finished engine, with a margin of notes and controls beside or below it.

1. Press **Begin with Little Hiccup**, and then **Pause** within ten seconds, since the pressure is already climbing.
2. Set **Rope** to the bell rope. That ties the cork to the beam, which works the vent's lid.
3. Slide **Opens at** to 65 ft. That moves the beam's tag, which marks how high the cork rises before the lid opens.
4. Slide **Pivot** to ×1.38, so that the lid opens wider.
5. Set **Counterweight** to the anvil, so that the lid closes more slowly.
6. Press **Run**, and touch nothing. Within a minute, "In a row" reads "3 of 3", the margin says "It will keep", and the drawing is stamped TAMED.

Then press **On to Mount Grumble**. The margin always says what to try next, and **Ask the Professor**, at its foot, gives an answer.

## What's proved, and what's only tested

These are proved:

- All the gas that enters either stays inside or escapes as smoke.
- The cork and the lids only move when something connected moves them.
- An edit never resets the pressure, and never makes or loses a part.
- An engine that "will keep" goes five minutes with no jam, gallop, launch or wheeze.
- A medal is won just when an inspection runs to its end with enough counted breaths and no jam or gallop.

These are only tested:

- Every volcano can be tamed, and every medal won, with the parts supplied. The first game above ends as it says.
- The page draws and says the right things, and its clock and controls take the right step and no other. The proofs cover each step, such as a tick of the clock or an edit, and the compiler checks which code may take it.
- A taming, a launch or a medal reaches the browser's storage with the right figures, and leaves the rest of the register there.

No proof rules out a panic, such as an overflow of the simulation's whole numbers. That would stop the clock, and not give a wrong figure. The proofs about the page's own state rest on Stet's experimental model of a page.

Each subject below ends by saying just how far its rules are proved.

## The rules

### Attempts and time

- Opening another volcano, or fetching a new cork after a launch, starts a new attempt with its own gas and the engine as you left it. Nothing else starts the pressure again, short of a reload.
- You can pause or hurry. Time also stops while the register or the Professor's letter is open, and while the tab is hidden.
- The opening screen's engine can be played with, but nothing is recorded of it, and it offers neither an inspection nor "Put it back". It neither uses nor changes Her Immensity's kept engine.

It's proved that another volcano or a new cork starts a new attempt, and that a new cork keeps the engine. Choosing a beam, a pace, a loose sheet or the open volcano is proved to leave the attempt alone, and so is asking for a cork while one is in. The compiler checks that only the clock moves the real mountain on, and that only a new attempt makes new gas, which neither the workbench nor the drawing can ask for. The code that builds the opening screen's engine is let off.

### Editing the engine

- Drag a rope from the stores to a beam's inner end. A stretchier one pops the lid wider.
- Drag a tag up or down, to set the height at which the cork opens that lid.
- Slide a pivot toward the cork to open the lid wider.
- Hang a weight on the outer end to close the lid more slowly, or stand it on the cork as ballast.
- The margin's workbench has ordinary controls for all of these. Until the focus leaves a list of parts, each choice there replaces the last, however long ago that was, so a part that you only pass over goes back where it was.
- A finger can scroll the margin from anywhere, and scrolling never changes the engine. A slider waits until the finger has gone 15 px, and only follows it if that's more across than up or down. A tap sets it as the finger lifts, unless the tap stops a gliding margin.

It's proved that an edit changes only the rigging, and keeps the run and any taming. While the cork is in, it's just the edit that was asked for, and a supplied part is never refused a place that suits it. No edit makes or loses a part, puts one where it doesn't belong or on a missing beam, or puts two on one hook. The compiler checks that each of the player's edits goes through the proved functions.

Only tests show that each control asks for the right edit, that none swaps in an earlier copy of the attempt, and that scrolling makes no edit. The tap on a gliding margin was only tried by hand, and relies on how Chromium reports it.

### Gas and smoke

- What has entered always equals what's inside plus what has escaped. None gets past a shut lid or the cork, or leaves by a vent that the mountain doesn't have.
- All that leaves an opening is in the jet there, or in a new puff, and no puff is dropped until it's five seconds old.
- Gas enters in whole cubic feet, rounded down each hundredth of a second. So the Aunts' surge is 29,700 a second, and not 29,750.
- The meter shows how fast gas is entering, and whether that's above or below the mountain's usual flow at mid-tide once it's awake. So it counts a gallop's bursts, and reads below average while a mountain wakes.
- A puff or a ring can be seen for four seconds. Nothing covers the jet under a lid that has popped, or the crater's once the cork has leapt clear. A lid that's barely open does stand in front of its jet, and rising smoke passes behind the apparatus, the tags and the meter.

The first two rules are proved, during an inspection too. The rest are only tested, as are the amount that enters and the breaking of a jet into puffs, which is watched at one vent.

### The cork and the lids

- Each lid moves by its own beam's rope, tag, pivot and counterweight. Time never moves a pivot, a tag or a part's place.
- A rope goes taut as far below its tag as it can stretch. A lid rises only while its rope is taut, and no higher than the beam's arms allow.
- A shut lid with a rope opens exactly when the cork is at or above its tag. An open one with a slack rope falls, and no lid comes down faster than its own weight brings it.
- The cork feels only the gas's pressure, its ballast, its ropes' drag and the mountain's shaking. Apart from its momentum, it only rises if the gas outweighs its burden, and only sinks if the gas doesn't or a rope is taut.
- A slack rope doesn't drag. One that holds a lid open bears that lid's weight, less the counterweight, through the beam and tackle.

These are all proved, during an inspection too. Only tests check how fast things move, how much a rope drags while it's stretching, and that a mountain moves as it was recorded to.

### Trouble

- Above the red line the mountain **gallops**. At the top it throws its cork, which is a **launch**.
- At the bottom the cork **jams**, and each jam in a row is harder than the last.
- If the cork stands still for two seconds over an open lid, that's a **stall**. Each lid whose tag is above the cork then sinks, stretching its rope, until it's shut or the cork reaches its tag. So the pressure builds to a fresh pop.
- The mountain **wheezes** from a stall until its lids stop sinking. A sound engine breathes from there. A feeble one stalls again, and is said to wheeze from one stall to the next. If it can't even bring the cork below a tag, that lid stays open until the rigging is changed.

It's proved that a free cork jams just at the bottom and is thrown just at the top, and that lids sink like that after a stall and at no other time. The rest is only tested.

### Breaths

- A breath only counts if it's as deep as the volcano asks, lasts at least five seconds, and isn't spoiled by a jam, a gallop or a stall. Each volcano asks for a **run** of a few in a row, and **pants** after a breath that's too shallow or too quick.
- A breath in which you touch the engine doesn't count, though a good one doesn't end the run.
- "The last one" reads "stalled", "jammed" or "galloped" from when that begins until the next measured breath or other trouble. It only reads "none yet" in an attempt that has had none of these.

It's proved that changing the engine marks the breath as touched, and that one doesn't count if it ends marked as touched or spoiled, or was measured as too quick or shallow. Only tests show that the marks last, that trouble spoils a breath, that it's measured against the right depth, and that a good one does count.

### Verdicts and taming

- Outside an inspection, each counted breath that makes or extends a full run ends in a **verdict**.
- "It will keep" means that the engine, left alone, would go five more minutes with no jam, gallop, launch or wheeze. It may still pant, and it's never said in a wheeze. Later trouble isn't looked for, and it assumes that nobody invites the Society.
- Otherwise the margin warns of a jam, a gallop or a wheeze, whichever comes first, and says what to try. Nothing is earned, but the run isn't lost, and the next counted breath is judged afresh.
- A verdict changes nothing in the mountain. It's withdrawn by an edit that changes the engine, by an invitation, or by the end of the run.
- Only "It will keep" tames a volcano, and that stays earned. For the rest of the attempt it has its stamp whenever the mountain is breathing.
- "On to" shows whenever the register has the volcano as tamed, and there's a next one.
- The Professor's answer gives the same engine whatever was rigged before. Rigged before the clock starts, it tames each volcano within 75 seconds with no trouble, and breathes for five more minutes. Nothing in the simulation is random, so that's the same every time.

When a verdict comes and goes, that it's true of the real mountain and leaves it alone, and when it tames are all proved. Its wording and the spotting of a stall are only tested. So is that no tick runs the forecast on by more than a second, even after an inspection, which keeps the page responsive. The Professor's answer is only tested too. It also tames at one edit a second with no pause, and within two minutes from random states of play, unless the cork is thrown first.

### Put it back

- "Put it back", beside the workbench's tabs, rigs the last engine that was said to keep on this volcano. Every part, pivot and tag goes back in one instant.
- It's offered while there's such an engine, the present one differs from it, and the cork is in. That includes a jam and an inspection.
- The engine is remembered through a warning, a launch and a new cork, until another "It will keep" replaces it. Opening another volcano, or reloading, forgets it.
- If the run is full and no inspection is under way, a press brings a verdict at once, even while paused. Otherwise verdicts come by the usual rule, as they do if you rig the same engine by hand.
- That verdict is worked out afresh, so it can be a warning if the meddling or the tide has gone too far. A good one tames the volcano, even for a new cork, whose attempt starts with no stamp.
- In every other way a press is an edit like any other. It leaves the same beam on the workbench, and moves the focus to that beam's tab.

Which engine is remembered, and what putting it back does to the attempt, are proved. Only tests show that the button does that and nothing more, when it's shown, that the engine is saved, that a reload forgets the remembered one, and where the focus goes.

### The Society's inspection

"Invite the Society" is offered while the register has the open volcano as tamed, the mountain is breathing, and no inspection is under way. The attempt carries on, and you may edit, pause and hurry as ever. Inviting isn't a touch, so the breath that's under way still counts.

The Society changes only how fast gas enters. Its programme takes 120 s of the mountain's time, in four spells: 10 s of notice, a 50 s surge, a 10 s interval and a 50 s lull. The notice and the interval have ordinary gas. In the others, these percentages of the usual gas enter, on top of any tide:

| | I | II | III | IV | V | VI |
|-|-|-|-|-|-|-|
| Surge | 300 | 250 | 175 | 200 | 150 | 150 |
| Lull | 50 | 40 | 40 | 40 | 30 | 40 |

- The first jam or gallop fails the inspection and ends it at once. A wheeze or a shallow breath doesn't, and takes nothing from a tally.
- Otherwise, three counted breaths in the surge and two in the lull win the medal, and the score is the two tallies added. Fewer is a pass with no medal. A breath belongs to the spell whose gas was entering as it ended.
- However it ends, the gas is ordinary again, and the margin gives the finding until the next invitation or attempt. Opening another volcano, or reloading, abandons it with no finding.
- A medal shows on the volcano's numeral and in its drawing.
- Once a volcano is tamed, the Professor's letter has a postscript, which says what to change in his answer as the surge begins and as it ends.

When an inspection starts and ends, its tallies, its finding and its score are proved. So is that inviting changes nothing else in the mountain or the run, that no edit touches the inspection, and that a new attempt has none.

Only tests check how much gas enters, when a mountain counts as breathing, and which spell is named for a failure. Each postscript wins at least 45 of 50 inspections that begin within three minutes of the stamp, whether the changes are made while paused or at one a second.

### What your browser keeps

- It keeps each volcano's engine as it was last edited, in any tab, with every part's place and every pivot and tag. The gas, the run and the verdict aren't kept, and another tab never changes an attempt that's under way.
- A volcano always opens with exactly its supplied parts. A kept engine that can't be read, or couldn't be rigged with the volcano's own parts, beams and controls, is ignored whole, and the volcano opens bare.
- If the browser refuses to save an engine, the margin says so, and it's kept until a reload.
- The **register** keeps each volcano's taming, lost corks, greatest altitude, medal and best medal-winning score. No entry undoes an earlier one.
- Medals are saved apart from the rest of the register, so that a tab that's running an older game can't write over them.

It's proved that a volcano opens with just its own parts, on the kept engine if that passes the check and otherwise bare, and that keeping an engine writes to no other key. It's also proved that only a good verdict sends a taming and only that finding sends a medal, that the opening screen sends and keeps nothing, and that an entry takes nothing back and a launch adds one lost cork.

The compiler checks that only an edit keeps an engine, only opening a volcano fetches one, and only a taming, a launch or a medal writes to the register. Only tests show that each of those is saved and read back, including from two tabs, and that the check on a kept engine is the right one.

### The advice

- The margin says what to change, but it doesn't blame an engine for a wheeze that's left over from before the last edit.
- The tags are too low when some beam has a rope, and no roped beam's tag is above the depth of that volcano's full breath. The margin then says so at once, in place of its other advice, and says to raise them to just under the red line. A verdict and a flight keep their words, and in a gallop it only says to slide a pivot toward the cork.

What the advice says is only tested.

### The flight

- Two seconds after a launch, while every vent is still in view, the mountain and its caption stop. Whatever gas is left stays inside, so none escapes off the screen.
- As the view follows the cork, the drawing and its meter slide out of sight just above the caption, and "POP!" fades before it gets there.
- With reduced motion, a thrown cork isn't drawn until it has arrived.

It's proved that the mountain doesn't change once the flight counts as having left it. The rest is only tested.

### The layout

- Each mountain has its own colours, and a landmark that's clear of the smoke and the moving parts.
- Neither the drawing nor the workbench moves because a figure or the advice changes length. The caption has one, two or four lines, by the size of the screen alone, and words that change in the margin take the room of their longest.
- No other control moves as "Put it back" comes and goes, and it takes no height from the margin. To leave room for it, Her Immensity's four tabs stand closer together, and are smaller on a narrow phone.
- The invitation, the countdown and the finding are below the workbench, so that no control moves as they come and go. Inviting scrolls the countdown into view.

It's proved that no advice has more letters than the margin leaves room for. The rest is only tested, in one font. Changing words are tried on 23 screens from 320 px wide, and "Put it back" on five, while the mountain breathes.

## Known limits

**Advice and verdicts**
- Tags that are slightly higher than the margin calls too low may still be too low, and it doesn't say so.
- A warning after "Put it back" says what to change in the engine, even if the trouble is left over from the meddling.
- A press of "Put it back" runs its whole forecast at once. On Her Immensity that was timed at 25 to 55 ms.

**Saving**
- Browsers have no lock on their storage. If two windows save in the same few milliseconds, one's medal or other entry in the register can be lost.
- Saved medals that have been damaged are started afresh, and so is the rest of a damaged register.

**Controls and screens**
- A finger that starts by going 15 px sideways on a slider is dragging it, even if it then turns up or down. The margin doesn't scroll for it.
- If the margin is scrolled to its foot, the workbench can shift as the invitation, the countdown or a finding comes or goes. "On to" pushes it down once, when a volcano is first tamed.
- A window that's wider than it's tall, and under about 490 px wide, leaves too little room for the drawing and its caption. In a very wide font, long figures can cut the caption's first words short.
- A screen reader is given a pivot as a number from 25 to 65, which rises as the × figure falls. The Professor's ×1.38 is 42.
- In a dark high-contrast mode, the drawing's ink is nearly black on black.

## The code

It's all in site/src:

- rules/ has the simulation and its claims, with no vars or views. Begin with attempt.stet, and see trouble.stet for what can go wrong.
- game.stet has the state and the clock, kept.stet saves the engines, and app.stet says which code may change them. A new function in game.stet needs a claim of its own, to show that it leaves the gas alone.
- drawing/ has the SVG and the dragging, and margin/ has the words and controls.
- The tests share their helpers through playing.tests and rules/samples.tests.

It uses Stet's look, tabs, dialog, tooltips, icons and data_table. These parts were left:

- **sortable** reorders lists, and here parts are dropped on moving points of an SVG.
- **zoomable** pans by dragging, which would fight with dragging the parts. A phone has the margin's controls.
- **range_slider** has two thumbs, and these sliders have one.
- **toasts** would cover the margin, which already carries the news.
- **menus** and **shortcuts** weren't needed, since plain selects and buttons reach everything.
