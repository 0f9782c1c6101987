# The Great Cork Engine

A game on a page of graph paper. A volcano is stopped with a cork the size of a cathedral, and you keep it in by rigging the cork's own heave to open the mountain's vents.

It's written in Stet, whose pages are experimental, and has only been tried in Chromium.

    stet run --watch    # serves the page, and needs Node 22.15 or later
    stet test           # needs Chromium too
    stet prove
    stet release        # writes the site to site/dist

## Playing

- **Drag a rope** from the stores to a beam's inner end. A stretchier one pops the lid wider.
- **Drag a tag** up or down, to set the height at which the cork opens that lid.
- **Slide a pivot** toward the cork to open the lid wider.
- **Hang a weight** on the outer end to close the lid more slowly, or stand it on the cork as ballast.

The margin has ordinary controls for all of these, for a keyboard or a phone. It also has Pause and Hurry, a Professor who knows an answer, and a register that your browser keeps.

Above the red line the mountain gallops. At the bottom the cork jams, and each jam in a row is harder than the last. There are six volcanoes to tame, and each asks for a run of a few deep, slow breaths.

Each counted breath that makes or extends that run ends in a verdict. The volcano is tamed only if the engine, left alone from that moment, would go **five more minutes** with no jam, gallop or launch. That's the limit of "It will keep": trouble that's further off isn't looked for.

- If the engine wouldn't keep, the margin says whether a jam or a gallop comes first, and what to try. Nothing is earned, but the run isn't lost, and the next counted breath is judged afresh.
- An edit that changes the engine withdraws the verdict until a counted breath has been judged again. So does the end of the run.
- A taming stays earned, with its stamp and its "On to" button, whatever later verdicts say.

The brief left these open, and this is what was decided:

- A breath in which you touch the engine doesn't count, though a good one doesn't end the run.
- Opening another volcano, or fetching a new cork after a launch, starts a new attempt with its own gas. A new cork keeps the engine as you left it. Nothing else starts the pressure again.
- The engine on the opening screen can be played with, but nothing is recorded of it.
- Time stops while the register or the Professor's letter is open, and while the tab is hidden.

## The rules that it keeps

The simulation is in whole numbers. The proofs cover every call that returns, and don't cover overflow, which would stop the clock and not give a wrong figure.

**All the gas stays inside or visibly escapes.**
- Proved: what has entered always equals what's inside plus what has escaped. None gets past a shut lid, and with the cork in and every lid shut, it all stays inside. Escaping gas joins the jet at its opening, a jet only goes by becoming a puff, and no puff is dropped until it's five seconds old.
- Only tested: that the page draws that smoke at the right vent, and shows the right figures.

**Parts move only when something connected moves them.**
- Proved: a lid rises only while a taut rope joins its beam to the cork. In the rule for one lever, a shut lid with a rope opens exactly when the cork is at or above its tag, and an open one with a slack rope falls. In the rule for the cork, it only moves or speeds up by its momentum or by the balance of the forces that it's given. Time never moves a pivot, a tag or a part's place.
- Only tested: the height at which a rope goes taut, the size of those forces, that each rule is given the right ones, and that beams, ropes and the pen are drawn where they should be.

**Editing never resets the pressure.**
- Proved: an edit changes the rigging and nothing else about the mountain. It never makes or loses a part, puts one where it doesn't belong, or puts two on one hook.
- Only tested: that the page's controls and drags make just those edits.

**An engine that "will keep" goes five minutes with no jam, gallop or launch.**
- Proved: there's a verdict after each counted breath that makes or extends the run, and no new one at any other time. A volcano becomes tamed exactly when a verdict says that it will keep. An edit that changes the engine withdraws the verdict, and neither an edit nor time undoes a taming.
- Only tested: that the verdict is right, and that the margin gives it. Engines and edits are drawn at random, and what the margin says is compared with what five minutes of waiting brings.

**Giving a verdict changes nothing in the mountain.** It comes from a copy, which is run ahead a little at a time during the breath, so that the page doesn't stall.
- Proved: the step that runs the copy and gives the verdict leaves the whole mountain as it was, with its gas, pressure, cork and clock.
- Only tested: that no tick runs the copy on by more than a second.

**Every volcano can be tamed with the parts supplied.**
- Only tested: each is rigged with the Professor's answer before the clock starts, is tamed within 75 seconds with no jam or gallop on the way, and breathes for five more minutes. Each is also tamed with no pause, at one edit a second. Nothing in the simulation is random, so those runs are the same every time.

It's also proved that a breath only counts if it was measured as deep and slow enough, and wasn't marked as assisted or spoiled, and that a launch never removes a taming from the register. Measuring and marking the breaths, saving the register, the advice and the flight are only tested.

## The code

In site/src, rules/ has the simulation and its claims, with no vars or views. game.stet has the state and the clock, drawing/ has the SVG and the dragging, and margin/ has the words and controls.

It uses Stet's look, tabs, dialog, tooltips, icons and data_table. These parts were left:

- **sortable** reorders lists, and here parts are dropped on moving points of an SVG.
- **zoomable** pans by dragging, which would fight with dragging the parts. A phone has the margin's controls.
- **toasts** would cover the margin, which already carries the news.
- **menus** and **shortcuts** weren't needed, since plain selects and buttons reach everything.
