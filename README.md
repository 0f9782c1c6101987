# The Great Cork Engine

A game on a page of graph paper. A volcano is stopped with a cork the size of a cathedral, and you keep it in by rigging the cork's own heave to open the mountain's vents.

It's written in Stet, whose pages are experimental, and has only been tried in Chromium.

    stet run --watch    # serves the page, and needs Node 22.15 or later
    stet test           # needs Chromium too
    stet prove
    stet release        # writes the site to site/dist

## Playing

- **Drag a rope** from the stores to a beam's inner end. A stretchier one pops the lid wider.
- **Drag a tag** up or down, to set the height at which the cork opens that lid.
- **Slide a pivot** toward the cork to open the lid wider.
- **Hang a weight** on the outer end to close the lid more slowly, or stand it on the cork as ballast.

The margin has ordinary controls for all of these, for a keyboard or a phone. It also has Pause and Hurry, a Professor who knows an answer, and a register that your browser keeps. Until the focus leaves a list of parts, each choice there replaces the last, so a part that you only pass over goes back where it was.

A finger can scroll the margin from anywhere, even a slider. A slider waits until the finger has gone 15 px: if that's more across than up or down, it follows the finger from then on, and otherwise it doesn't move. A tap sets it as the finger lifts, unless the tap stops a margin that's still gliding.

Above the red line the mountain gallops. At the bottom the cork jams, and each jam in a row is harder than the last. There are six volcanoes to tame, and each asks for a run of a few deep, slow breaths.

If the cork stands still for two seconds over an open lid, the mountain wheezes, and each lid whose tag is above the cork starts to sink under its own weight, stretching its rope. It sinks until it's shut, or the cork reaches its tag, and so the pressure builds to a fresh pop. A sound engine breathes from there. A feeble one stalls again, and is said to wheeze from one stall to the next. If it can't even bring the cork below a tag, that lid stays open until the rigging is changed. The margin says what to change, but it doesn't blame an engine for a wheeze that's left over from before the last edit.

"The last one" reads "stalled", "jammed" or "galloped" from when that begins until the next measured breath or other trouble. It only reads "none yet" in an attempt that has had none of these.

The tags are too low when some beam has a rope, and no roped beam's tag is above the depth of that volcano's full breath. The margin then says so at once, in place of its other advice, and says to raise them to just under the red line. A verdict and a flight keep their words, and in a gallop it only says to slide a pivot toward the cork. Slightly higher tags may still be too low, and the margin doesn't say so.

The drawing always shows how fast gas is entering, and whether that's above or below the mountain's average, which is its usual flow at mid-tide once it's awake. Each mountain has its own colours and a landmark.

Each counted breath that makes or extends that run ends in a verdict. The volcano is tamed only if the engine, left alone from that moment, would go **five more minutes** with no jam, gallop, launch or wheeze. It may still pant. That's the limit of "It will keep": trouble that's further off isn't looked for, and it assumes that nobody invites the Society.

- If the engine wouldn't keep, the margin says whether a jam, a gallop or a wheeze comes first, and what to try. Nothing is earned, but neither the run nor the engine for "Put it back" is lost, and the next counted breath is judged afresh.
- An edit that changes the engine withdraws the verdict until a counted breath has been judged again, or "Put it back" brings one. So does the end of the run.
- A taming stays earned, whatever later verdicts say. For the rest of the attempt it has its stamp whenever the mountain is breathing.
- "On to" shows whenever the register has the volcano as tamed, and there's a next one.

Your browser keeps each volcano's engine as it was last edited, in any tab: every part's place, and every pivot and tag. The gas, the run and the verdict aren't kept.

- Another tab never changes an attempt that's under way.
- A kept engine that can't be read, or that couldn't be rigged with the volcano's own parts, beams and controls, is ignored whole, and the volcano opens bare.
- If the browser refuses to save an engine, the margin says so, and it's kept until a reload.

The brief left these open, and this is what was decided:

- A breath in which you touch the engine doesn't count, though a good one doesn't end the run.
- Opening another volcano, or fetching a new cork after a launch, starts a new attempt with its own gas. Either way, the engine is as you left it. Nothing else starts the pressure again, short of a reload.
- The engine on the opening screen can be played with, but nothing is recorded of it. It neither uses nor changes Her Immensity's kept engine.
- Time stops while the register or the Professor's letter is open, and while the tab is hidden.
- Two seconds after a launch, as the view follows the cork away, the mountain and its caption stop too. Whatever gas is left stays inside, so none escapes off the screen.
- In a flight, the drawing slides out of sight just above the gas caption, and "POP!" fades before it gets there.
- With reduced motion, a thrown cork isn't drawn until it has arrived.

## The Society's inspection

"Invite the Society" is offered while the register has the open volcano as tamed, the mountain is breathing, and no inspection is under way. It's never on the opening screen. The attempt carries on, and you may edit, pause and hurry as ever.

The programme takes 120 s of the mountain's time: 10 s of notice, a 50 s surge, 10 s of ordinary gas, and a 50 s lull. These percentages of the usual gas enter, on top of any tide:

| | I | II | III | IV | V | VI |
|-|-|-|-|-|-|-|
| Surge | 300 | 250 | 175 | 200 | 150 | 150 |
| Lull | 50 | 40 | 40 | 40 | 30 | 40 |

- The first jam or gallop fails the inspection and ends it at once.
- Otherwise, three counted breaths that end in the surge and two that end in the lull win the medal. The score is the two tallies added. Fewer is a pass with no medal.
- However it ends, the gas is ordinary again, and the margin gives the finding until the next invitation or attempt. Opening another volcano, or reloading, abandons it with no finding.
- Inviting withdraws the verdict, and none is given until the inspection is over.
- The register keeps each volcano's medal and best medal-winning score. A medal shows on the volcano's numeral and in its drawing.
- Once a volcano is tamed, the Professor's letter has a postscript, which says what to change in his answer as the surge begins and as it ends.

The ticket left these open, and this is what was decided:

- Each hundredth of a second's gas is rounded down to a whole cubic foot, as a tide's is. So the Aunts' surge is 29,700 a second, and not 29,750.
- Inviting isn't a touch, so the breath that's under way still counts. A wheeze or a shallow breath doesn't fail an inspection, and takes nothing from a tally.
- A breath belongs to the spell whose gas was entering as it ended. The margin calls the 10 s of ordinary gas the interval.
- The invitation, the countdown and the finding are below the workbench, so that no control moves as they come and go, unless the margin is scrolled to its foot. Inviting scrolls the countdown into view.
- The meter counts a gallop's bursts, and reads below average while a mountain wakes. In a flight it slides away with the mountain.
- Medals are saved apart from the rest of the register, so that a tab that's still running the game from before medals can't write over them.

## Put it back

"Put it back", beside the workbench's tabs, rigs the last engine of which the margin said "It will keep" on this volcano: every part's place, and every pivot and tag, in one instant.

- It's offered while there's such an engine, the present one differs from it, and the cork is in. That includes during an inspection, but never the opening screen.
- That engine is remembered through a launch and a new cork. Opening another volcano, or reloading, forgets it.
- If "In a row" is full and no inspection is under way, a press brings a verdict at once, even while paused. Otherwise verdicts come by the usual rule, as they do if you rig the same engine by hand.
- In every other way it's an edit like any other. The breath that's under way doesn't count, the run carries on, and the browser keeps the engine.
- No other control moves as it comes and goes, and it takes no height from the margin.

The ticket left these open, and this is what was decided:

- **The verdict on a press is worked out afresh, so it can be a warning.** The engine was passed for the mountain as it was then. The meddling may have left the cork too high or too low to be saved, or the tide may have moved on, and "It will keep" has to be true whenever it's said.
- A good verdict on a press tames the volcano, as any other does. That shows after a new cork, whose attempt starts with no stamp.
- A later warning doesn't make the margin forget the engine. Only another "It will keep" replaces it.
- A jammed cork is still in, so the button is offered in a jam.
- A press leaves the same beam on the workbench, and moves the focus to that beam's tab.
- Her Immensity's four tabs always stand a little closer together, and are smaller on a narrow phone, to leave room for the button.

## Known limits

- If the margin is scrolled to its foot, the workbench can shift as the invitation, the countdown or a finding comes or goes. "On to" pushes it down once, when a volcano is first tamed.
- A screen reader is given a pivot as a number from 25 to 65, which rises as the × figure falls. The Professor's ×1.38 is 42.
- In a dark high-contrast mode, the drawing's ink is nearly black on black.
- A warning after "Put it back" says what to change in the engine, even if the trouble is left over from the meddling.
- A second choice in a list of parts takes back the first, however long ago that was, if the focus hasn't left the list.
- If two windows save in the same few milliseconds, one's entry in the register can be lost. A saved register that has been damaged opens empty.
- A finger that starts by going 15 px sideways on a slider is dragging it, even if it then turns up or down. The margin doesn't scroll for it.
- A window that's wider than it's tall, and under about 490 px wide, leaves too little room for the drawing and its caption. In a very wide font, long figures can cut the caption's first words short.

## The rules that it keeps

The proofs share these limits:

- No proof says what's drawn.
- They cover each step, such as a tick, an edit or putting an engine back. That the page's clock and controls take the right step, and no other, is only tested, apart from what the compiler checks below.
- That a taming, a launch or a medal reaches the browser's storage with the right figures, and leaves the rest of the register there, is only tested.
- They don't rule out a panic, such as an overflow of the simulation's whole numbers. That would stop the clock, and not give a wrong figure.
- Those about the page's own state rest on Stet's experimental model of a page.

**All the gas stays inside or visibly escapes.**
- Proved: each tick's inflow is counted, and what has entered always equals what's inside plus what has escaped. None gets past a shut lid or the cork, or leaves by a vent that the mountain doesn't have. All that leaves an opening in a tick is in the jet there, or in a puff born in that tick, and no puff is dropped until it's five seconds old. Once the flight counts as having left the mountain, the mountain doesn't change.
- Only tested: how much gas enters, and that a jet breaks off into puffs. That the page shows the right figures, and draws a jet at the right one of the four lids, or at the crater. That a puff or a ring is large and opaque enough to see for four seconds, which is watched at one vent. That every vent is still in view when the mountain stops after a launch.
- Only tested too: that nothing covers the jet under a lid that has popped, or the crater's once the cork has leapt clear. A lid that's barely open stands in front of its jet, and rising smoke passes behind the apparatus, the tags and the meter of entering gas.

**Parts move only when something connected moves them.**
- Proved of the lids: each moves by its own beam's rope, tag, pivot and counterweight. A rope goes taut as far below its tag as it can stretch. A lid rises only while a taut rope joins its beam to the cork, and no higher than the beam's arms allow. A shut lid with a rope opens exactly when the cork is at or above its tag, and an open one with a slack rope falls. So does one whose tag is above the cork in a wheeze, until it's shut or the cork reaches the tag, and only a wheeze starts that. No lid comes down faster than its own weight brings it.
- Proved of the cork: the mountain hands it the pressure of the gas that's inside, the weight that stands on it, the sum of its ropes' drags and the mountain's shaking, and nothing else. Apart from its momentum, it only rises if the gas outweighs its burden, and only sinks if the gas doesn't or a rope is taut. A slack rope doesn't drag, and one that holds a lid open bears that lid's weight, less the counterweight, through the beam and tackle. A free cork jams just when it reaches the bottom, and is thrown just when it reaches the top.
- Proved of the rest: time never moves a pivot, a tag or a part's place.
- Only tested: how fast the cork and the lids move, how much a rope drags while it's stretching, how hard a jam holds, when a stall counts as a wheeze, and that beams, ropes and the pen are drawn where they should be.

**Editing never resets the pressure.**
- Proved: the page's function for edits by hand, which also saves the engine, changes the rigging and nothing else about the mountain, and keeps the volcano, the run and any taming. While the cork is in, it makes just the edit that it's given, and a supplied part is never refused a place that suits it. No edit makes or loses a part, puts one where it doesn't belong or on a beam that isn't there, or puts two on one hook. Choosing a beam, a pace or a loose sheet leaves the attempt alone. So does asking for the volcano that's open, or for a new cork while the old one is in. Otherwise those start a new attempt, and a new cork keeps the engine.
- Checked by the compiler, for every handler and task: each edit goes through that function or the one for "Put it back", and only the clock moves the mountain on, though a forecast moves its own copy. New gas is only made for another volcano or a new cork, and neither the workbench nor the drawing can ask for those. The function that builds the opening screen's engine is let off all three.
- Only tested: that each control and drag asks for the right edit, and that none turns the gas back by swapping in an earlier copy of the attempt. A test presses every button below the list of volcanoes, early in an attempt. A new function in game.stet would need a claim of its own.

**Scrolling never changes the engine.**
- Only tested: swipes of many lengths and slants, from anywhere on each slider and list, a second finger, and the wheel. A tap that stops a gliding margin was only tried by hand, and it relies on how Chromium reports that tap.

**A volcano always opens with exactly its supplied parts, whatever the browser has saved.**
- Proved: it opens on a new attempt with just those parts. Given a kept engine that passes the check against its parts, beams and controls, the attempt has that very engine. Otherwise it's bare.
- Checked by the compiler: only an edit keeps an engine, and only opening a volcano fetches one. It's proved that none is kept from the opening screen, and that keeping one writes to no key but that volcano's.
- Only tested: that every edit is kept and read back, in either of two tabs, and that the check passes what a player can rig and refuses a damaged pivot or tag.

**An engine that "will keep" goes five minutes with no jam, gallop, launch or wheeze.** It may still pant in that time.
- Proved: every verdict is what the real mountain would do in the next five minutes, if its engine were left as it now stands and nobody invited the Society. After "It will keep", the cork stays off the bottom and doesn't pass the red line for all of that time. It's never said in a wheeze, and none begins in that time. After a warning, a jam, a wheeze, or else a gallop or launch does come in that time, and the warning names whichever is first.
- Proved too: outside an inspection there's a verdict after each counted breath that makes or extends the run, and no new one at any other time, but for a press of "Put it back". During one there's none at all. A volcano becomes tamed exactly when a verdict says that it will keep. An edit by hand that changes the engine withdraws the verdict, and neither an edit nor time undoes a taming. The page only sends a taming to the register on that verdict, and never from the opening screen.
- Only tested: when a stall counts as a wheeze, and that the margin puts the verdict into the right words. Engines and edits are drawn at random, and what the margin says is compared with what five minutes of waiting brings.

**Giving a verdict changes nothing in the mountain.** It comes from a copy, which is run ahead a little at a time during the breath, so that the page doesn't stall. A press of "Put it back" can't wait for that, and runs all five minutes at once. On Her Immensity that was timed at 25 to 55 ms.
- Proved: the step that runs the copy and gives the verdict leaves the whole mountain as it was, with its gas, pressure, cork and clock.
- Only tested: that no tick runs the copy on by more than a second, even for the first verdict after an inspection. The copy runs the Society's programme too, so that it's ready by then.

**"Put it back" rigs exactly the last engine that was said to keep, and changes nothing else in the mountain.**
- Proved: the engine that's remembered is the one that the last good verdict was given on. A new cork keeps it, and a volcano that has just been opened has none. Putting it back rigs that very engine, provided that it differs from the present one, the cork is in and it isn't the opening screen. Otherwise the attempt doesn't change.
- Proved too: no part is made or lost, and the gas, the cork, the lids, the clock, the run and any inspection are as they were. The breath is marked as touched. A verdict follows if the run is full and no inspection is under way, and not otherwise. It's as true of the next five minutes as any other, so it can be a warning.
- Only tested: that a press of the button does all that and nothing more, and that it only shows when it would do something. Also that the engine is saved, that a reload forgets the remembered one, and where the focus goes.
- That no other control moves is only tested, while the mountain breathes, on five sizes of screen and in one font.

**Neither the drawing nor the workbench moves because a figure or the advice changes length.** The gas caption has one, two or four lines, by the size of the screen alone. Words that change in the margin always take the room of their longest.
- Proved: no advice has more letters than the one that the margin leaves room for.
- Only tested, in one font: that nothing moves on 23 screens from 320 px wide, and that the advice and the caption's three figures fit there.

**Every volcano can be tamed with the parts supplied.**
- Only tested: each is rigged with the Professor's answer before the clock starts, is tamed within 75 seconds with no jam or gallop on the way, and breathes for five more minutes. Each is also tamed with no pause, at one edit a second. Nothing in the simulation is random, so those runs are the same every time.
- Only tested too: his answer gives the same engine whatever was rigged before. From states of play that are drawn at random, and with no further touch, it tames the volcano within two minutes unless the cork is thrown first.

**A medal is entered exactly when a whole inspection has run with no jam or gallop, and with enough counted breaths.**
- Proved: an inspection starts just when the Society is invited to a breathing mountain that the register has as tamed, off the opening screen, with none under way. It starts from its first tick with both tallies at nought, and moves on only with the mountain's clock. The tallies are just the counted breaths that end from 10 to 60 s and from 70 to 120 s. The first jam or gallop ends it as failed. Otherwise it ends at 120 s, with the medal just if the tallies are at least three and two, and their sum as its score. No edit changes its time, tallies or finding, and a new attempt has no inspection and no finding.
- Proved too: the page only sends a medal to the register on that finding. Entering one keeps the better of the two scores, and leaves the other volcanoes' alone. The compiler checks that nothing else enters one.
- Only tested: when a mountain counts as breathing. That each medal that's won is entered with its score, saved and shown, in either of two tabs. That the margin shows the invitation, the countdown, the tallies and the finding rightly, and names the right spell for a failure.
- Not covered: browsers have no lock on their storage, so if two windows each saved a medal within a few milliseconds, one could be lost. Saved medals that have been damaged are started afresh, as the rest of the register is.

**The Society changes only how fast gas enters.**
- Proved: an invitation starts the programme and changes nothing else in the mountain, or in the run. All that's proved above of the gas, the lids and the cork holds for every tick, including those of an inspection and the one that ends it.
- Only tested: the percentages, that the gas is ordinary afterwards, that the drawing's meter gives the rate, and that a mountain that's never inspected moves as it was recorded to.

**Every medal can be won with the parts supplied.**
- Only tested: the Professor's postscript wins at least 45 of 50 inspections on each volcano, invited at moments spread over nearly three minutes from the stamp. That's tried with a pause for each change, and with none, at one edit a second.

**A breath only counts if it's deep, slow and untouched.**
- Proved: an edit that changes the engine marks the breath as touched. A breath doesn't count if it ends marked as touched or spoiled, or was measured as under five seconds or less than the wanted depth.
- Only tested: that a touch stays marked until the breath ends, and that a jam, a gallop or a wheeze spoils it. That breaths are measured rightly, against that volcano's own depth, and that a good one does count.

**No entry in the register undoes an earlier one.**
- Proved: a launch adds one lost cork, and no entry takes back a taming, a cork or an altitude.
- Checked by the compiler: only a taming, a launch or a medal writes to the register.
- Only tested: that each taming and launch does get entered.

What the advice says, including when the tags are too low, is only tested. So is "The last one". The flight, and that the landmarks are clear of the smoke and the moving parts, are only tested too.

## The code

In site/src, rules/ has the simulation and its claims, with no vars or views. game.stet has the state and the clock, kept.stet saves the engines, app.stet says which code may change them, drawing/ has the SVG and the dragging, and margin/ has the words and controls.

It uses Stet's look, tabs, dialog, tooltips, icons and data_table. These parts were left:

- **sortable** reorders lists, and here parts are dropped on moving points of an SVG.
- **zoomable** pans by dragging, which would fight with dragging the parts. A phone has the margin's controls.
- **range_slider** has two thumbs, and these sliders have one.
- **toasts** would cover the margin, which already carries the news.
- **menus** and **shortcuts** weren't needed, since plain selects and buttons reach everything.
