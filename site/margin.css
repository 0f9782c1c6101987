.margin {
  display: flex;
  flex-direction: column;
  gap: 0.7rem;
  padding: 0.9rem 1.25rem 0;
  overflow-y: auto;
  scroll-padding-bottom: 5rem; /* This keeps the focus clear of the footer. */
  border-left: 4px double #c0523f99;
  background: #fbf6e6c4;
}

.margin :is(h1, h2, h3, p, ol, dl) { margin: 0 }
.margin > * { flex: none }

h1 {
  font-size: 1.6rem;
  font-variant: small-caps;
  letter-spacing: 0.03em;
  line-height: 1.1;
  text-align: center;
}

h2 { font-size: 1.25rem }
hgroup p { color: var(--pale-ink); font-style: italic; line-height: 1.3 }

nav { display: flex; justify-content: center; gap: 0.7rem }

nav button {
  position: relative;
  width: 2.2rem;
  height: 2.2rem;
  border: 1.5px solid var(--ink);
  border-radius: 52% 48% 50% 47%;
  font-weight: bold;
  text-align: center;
}

nav button:hover { background: #e2b37466 }
nav button[aria-current="true"] { color: var(--paper); background: var(--ink) }
nav button.tamed { border-color: var(--green-ink); box-shadow: 0 0 0 2px var(--paper), 0 0 0 3.5px var(--green-ink) }
nav .medalled svg {
  position: absolute;
  right: -0.7rem;
  bottom: -0.65rem;
  width: 1.45rem;
  height: 1.45rem;
  fill: var(--gold);
  stroke: var(--ink);
  stroke-width: 1.5;
}

.margin > footer {
  position: sticky;
  bottom: 0;
  display: flex;
  flex-wrap: wrap;
  align-items: center;
  gap: 0.25rem;
  margin: auto -1.25rem 0;
  padding: 0.4rem 1.25rem;
  border-top: 1px solid #2b243322;
  background: var(--paper);
}

.segmented { margin-right: auto; background: #e9ddbf }

/* The workbench */
.bench, .bench [role="tabpanel"] { display: grid; gap: 0.25rem; margin: 0; padding: 0 }
.bench [role="tablist"] { flex: 1 0 auto; max-width: 100%; margin: 0; border-color: #2b243355 }
.bench [role="tab"] span { color: var(--beam); font-weight: bold }
.bench [role="alert"] { margin: 0; color: var(--red-ink) }

.bench-top {
  container-type: inline-size;
  display: flex;
  align-items: center;
  gap: 0.4rem;
  margin-bottom: 0.25rem;
  outline: none;
}

/* Four tabs close up to leave room for the button, whether it's there or not. */
.bench [role="tablist"]:has(> :nth-child(4)) { gap: clamp(0.4rem, (100cqw - 19rem) / 3, 1.25rem) }
.bench [role="tablist"]:has(> :nth-child(4)) span { font-size: min(1em, 4.8cqw) }

/* It wraps if it has to, and its margins keep it from adding to the row's height. */
#put-back {
  flex: 0 1 auto;
  min-height: 1.9rem;
  margin-block: -1rem;
  padding: 0 0.35rem;
  border: 1px solid;
  color: var(--green-ink);
  background-color: var(--clean-paper);
  font-size: 0.85rem;
  line-height: 1;
  white-space: normal;
}

.control {
  display: grid;
  grid-template-columns: 7rem minmax(0, 1fr) 2.8rem;
  align-items: center;
  gap: 0.4rem;
  min-height: 1.9rem;
}

.control, .control label { font-size: 1rem; font-weight: normal }
.control input { --primary: var(--beam); width: 100% }
.control output { font-variant-numeric: lining-nums tabular-nums; text-align: right }

.control select {
  grid-column: span 2;
  width: 100%;
  min-height: 1.9rem;
  padding-block: 0;
  background-color: var(--clean-paper);
}

/* The mountain's condition */
.condition {
  --mood: var(--ink);
  padding: 0.55rem 0.8rem;
  border: 2px solid var(--mood);
  border-radius: 120px 4px 90px 5px / 5px 80px 4px 110px;
  background: var(--clean-paper);
  line-height: 1.3;
}

.mood-breathing { --mood: var(--green-ink) }
.mood-panting, .mood-wheezing, .condition.doomed { --mood: #8f5a0a }
.mood-galloping, .mood-jammed, .mood-erupted { --mood: var(--red-ink) }
.condition h3 { color: var(--mood); font-size: 1.2rem; font-style: italic }

#advice { min-height: 3lh }

/* Only the longest words take up any room, unseen, and the real ones are laid over them. */
.room { position: relative; display: block }
.room::before { content: attr(data-longest); visibility: hidden }
.room > span { position: absolute; inset: 0 0 auto }

:is(.condition, .society) dl {
  display: grid;
  grid-template-columns: auto 1fr;
  gap: 0 0.8rem;
  margin-top: 0.35rem;
  padding-top: 0.35rem;
  border-top: 1px solid #2b243333;
  font-variant-numeric: lining-nums tabular-nums;
}

:is(.condition, .society) dt { color: var(--pale-ink); font-size: 1rem; font-style: italic; font-weight: normal }
:is(.condition, .society) dd { display: flex; align-items: center; gap: 0.3rem; margin: 0 }
.tally-ring { width: 1.35rem; height: 0.75rem; border: 1.5px dotted var(--pale-ink); border-radius: 50% }
.tally-ring.blown { border: 3px solid var(--green-ink) }
.condition button { width: 100%; margin-top: 0.4rem }
.condition .onward { border-color: var(--green-ink); background: var(--green-ink) }

/* The Society */
.society { line-height: 1.3 }
.society button { width: 100%; border-color: var(--gold-ink); background: #f3dfa6 }
.society h3 { color: var(--tone); font-size: 1.1rem; font-style: italic }
.society header { display: flex; align-items: baseline; justify-content: space-between; gap: 0.5rem }
.society .pale { color: var(--pale-ink); font-style: italic }
.society .remark { color: var(--blue-ink); font-style: italic }
.society [role="timer"] { font-size: 1.2rem; font-variant-numeric: lining-nums tabular-nums; text-align: right; white-space: nowrap }

/* The rings give way a little before a tally's words wrap. */
.society dd { min-width: 0 }
.society dd .room { flex: none; max-width: calc(100% - 3.6rem) }

#inspection, #finding {
  --tone: var(--gold-ink);
  padding: 0.35rem 0.7rem;
  border: 4px double var(--tone);
  outline: none;
  background: var(--clean-paper);
}

#finding { margin-bottom: 0.4rem }
#inspection.spell-surge, #finding.failed { --tone: var(--red-ink) }
#inspection.spell-lull { --tone: var(--blue-ink) }

/* Loose sheets */
dialog { border: 4px double var(--ink); color: var(--ink); background: var(--clean-paper) }
dialog h2:focus { outline: none } /* It has the focus so that a long sheet opens at its top. */
dialog.register { width: min(48rem, 100vw - 2rem); max-width: none }
.letter-sheet p { font-style: italic }
#postscript { margin-top: 0.8rem }
.letter-sheet b { color: var(--beam) }

/* The remarks take whatever room is left, and the older ones fade off the foot of it. */
.margin > .remarks {
  flex: 1 0 5.2rem;
  padding: 0.3rem 0.2rem 0;
  overflow: hidden;
  color: var(--blue-ink);
  font-style: italic;
  line-height: 1.2;
  list-style: none;
  mask: linear-gradient(to top, transparent, black 0.8rem);
}

.remarks li { margin: 0 0 0.7rem; opacity: 0.75; rotate: -1.2deg }
.remarks li:nth-last-child(even) { margin-left: 0.8rem; rotate: 0.8deg }
.remarks li:first-child { font-size: var(--majesty); opacity: 1; animation: write 1.2s linear }
.majesty-0 { --majesty: 1.1rem }
.majesty-1 { --majesty: 1.15rem }
.majesty-2 { --majesty: 1.2rem }
.majesty-3 { --majesty: 1.25rem }
.majesty-4, .majesty-5 { --majesty: 1.3rem }
.majesty-5 li:first-child { font-style: normal; font-variant: small-caps; text-align: center }

:is(.majesty-3, .majesty-4, .majesty-5) li:first-child::first-letter {
  color: var(--red-ink);
  font-size: 1.6em;
  font-weight: bold;
  line-height: 0.75;
}

@keyframes write { from { clip-path: inset(0 100% 0 0) } to { clip-path: inset(0) } }

/* The preface */
.preface { display: grid; gap: 1.1rem; margin-top: auto; font-size: 1.15rem; line-height: 1.4 }
.preface em { color: var(--red-ink) }
.preface button { padding-block: 0.6rem; font-size: 1.15rem }
.opening::first-letter { margin-right: 0.35rem; color: var(--red-ink); initial-letter: 2 }
.aside { color: var(--blue-ink); font-style: italic; text-align: center; rotate: -2deg }

.subtitle {
  padding-block: 0.8rem;
  border-block: 3px double var(--ink);
  font-size: 1.35rem;
  font-style: italic;
  line-height: 1.25;
  text-align: center;
  text-wrap: balance;
}
