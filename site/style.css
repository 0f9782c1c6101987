@import "stet/look";
@import "./drawing.css";
@import "./margin.css";

@palette { color: #9c3420; gray: warm }

:root {
  --font-sans: "Iowan Old Style", "Palatino Linotype", Palatino, Georgia, "Liberation Serif", serif;
  --font-heading: var(--font-sans);
  --font-size: 1rem;
  --radius: 3px;
  --ink: #2b2433;
  --pale-ink: #5f5560;
  --red-ink: #a8321e;
  --blue-ink: #23457f;
  --green-ink: #2c6a45;
  --gold: #f2c23e;
  --gold-ink: #80590a;
  --paper: #f7f0dc;
  --clean-paper: #fdf9ec;
  --grid: #4d8f9a1c;
  --bold-grid: #4d8f9a33;
}

.notebook {
  display: grid;
  grid-template-columns: minmax(0, 1fr) clamp(24rem, 26vw, 28rem);
  height: 100dvh;
  color: var(--ink);
  background:
    linear-gradient(var(--bold-grid) 1px, transparent 0) 0 0 / 60px 60px,
    linear-gradient(90deg, var(--bold-grid) 1px, transparent 0) 0 0 / 60px 60px,
    linear-gradient(var(--grid) 1px, transparent 0) 0 0 / 12px 12px,
    linear-gradient(90deg, var(--grid) 1px, transparent 0) 0 0 / 12px 12px,
    radial-gradient(ellipse at 40% 45%, var(--paper) 55%, #ecdfbd);
}

figure {
  container-type: inline-size;
  display: flex;
  flex-direction: column;
  align-items: center;
  margin: 0;
  overflow: hidden;
  font-size: 0.95rem;
}

.drawing-frame {
  display: flex;
  flex: 1 0 auto;
  align-items: end;
  justify-content: center;
  width: 100%;
}

/* In a flight, the drawing slides out of sight at a ruled line, and not behind the caption. */
.drawing-frame:has(> .out-of-reach) { overflow: clip; border-bottom: 1px solid var(--pale-ink) }

/* This takes as much spare height as the frame does, which centers the drawing and its caption. */
figure::after { content: ""; flex: 1 }

/* Only its width is set, so that it keeps its shape and the pointer's position scales exactly. */
#drawing {
  flex: none;
  width: min(100% - 1rem, (100dvh - 2.5rem) * 1500 / 1080);
}

/* It never wraps, which would move the drawing. Only the figure's width sets its number of lines. */
figcaption {
  position: relative;
  max-width: 100%;
  margin: 0;
  padding: 0 0.6rem;
  color: var(--pale-ink);
  background: var(--paper);
  font-size: 1em;
  font-style: italic;
  white-space: nowrap;
}

figcaption, figcaption div { display: flex; align-items: center; gap: 0 0.4em }

/* If very long figures leave no room, these words give way. */
figcaption :is(div:first-child, .units) { min-width: 0; overflow: clip; text-overflow: ellipsis }

@container (width < 37em) { figcaption { flex-direction: column; line-height: 1.25 } }
@container (width < 21em) { figcaption div { flex-direction: column } }

figcaption b {
  color: var(--ink);
  font-style: normal;
  font-variant-numeric: lining-nums tabular-nums;
}

/* Each beam has its color, in the drawing and in the margin. */
.beam-a { --beam: #2b5ca8 }
.beam-b { --beam: #22795c }
.beam-c { --beam: #8a3f91 }
.beam-d { --beam: #9c5c08 }

@media (orientation: landscape) and (max-height: 780px) {
  :root { font-size: 90% }
}

/* On an upright screen the drawing stays at the top, and the margin scrolls beneath it. */
@media (orientation: portrait) {
  .notebook { grid-template: auto minmax(0, 1fr) / minmax(0, 1fr) }
  .notebook #drawing { width: min(100% - 0.5rem, 52dvh * 1500 / 1080) }
  .notebook figure { font-size: clamp(0.6rem, 2.6vw, 0.95rem) }
  .notebook figcaption { padding: 0 0.2rem 0.2rem }
  .notebook .margin { border-top: 4px double #c0523f99; border-left: none }
}

@media (prefers-reduced-motion: reduce) {
  .notebook * { animation: none !important }
}
