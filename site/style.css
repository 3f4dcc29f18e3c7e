@import "stet/look";

@palette { color: #0b6e7f; gray: warm }

/* The page is a hand-colored plate from an old survey, so it's paper in dark mode too. */
:root {
  color-scheme: light;
  --paper: #f6efdf;
  --sheet: #fffaf0;
  --ink: #2b2118;
  --faded: #665643;
  --rule: #d9ccb1;
  --alarm: #b8122f;
  --good: #23703a;
  --font-heading: "Iowan Old Style", "Palatino Linotype", Palatino, Georgia, serif;
  --radius: 6px;

  /* The sizes that the layouts, at the end of this sheet, are worked out from. */
  --cliff-shape: 5 / 3; /* 400 m by 240, as in geology/point.stet */
  --caption-height: 18px;
  --masthead-height: 56px;
  --page-margin: 20px;
  --gutter: 20px;
  --desk-width: 360px;
  --log-width: 300px;
  --log-clearance: 8px;
}

html, body { background: var(--paper); color: var(--ink); }

.masthead { display: flex; align-items: center; gap: 2px; min-height: var(--masthead-height); }
.current-chapter { font-weight: 700; }
.best { margin-inline-start: auto; padding-inline-start: 16px; color: #a66f00; }
h1 { margin: 0 auto 0 0; font-size: 1.55rem; font-style: italic; }

.plate {
  position: relative;
  border: 2px solid var(--ink);
  border-top-width: var(--caption-height);
  box-shadow: 0 3px 14px #2b211830;
}

canvas {
  display: block;
  width: 100%;
  aspect-ratio: var(--cliff-shape);
  cursor: crosshair;
  touch-action: none;
  user-select: none;
}

/* The rig's flag can reach nearly to the top of the sky, so the caption goes in the frame. */
.caption {
  position: absolute;
  top: calc(-1 * var(--caption-height));
  left: 50%;
  translate: -50%;
  margin: 0;
  color: var(--sheet);
  font-size: 0.8rem;
  line-height: var(--caption-height);
  white-space: nowrap;
  pointer-events: none;
}

.marker {
  position: absolute;
  width: 12px;
  height: 12px;
  translate: -50% 50%;
  border: 2px solid var(--ink);
  border-radius: 50%;
  box-shadow: 0 0 0 2px var(--paper);
  pointer-events: none;
}

.evidence { display: grid; align-content: start; gap: 10px; }

aside { display: flex; flex-direction: column; gap: 12px; min-width: 0; }
aside p, aside h2, aside h3 { margin: 0; }
aside hgroup { display: grid; gap: 2px; }
aside hgroup h2 { font-family: var(--font-heading); font-size: 1.5rem; }
aside hgroup p { color: var(--faded); }

.eyebrow { font-size: 0.72rem; font-weight: 600; letter-spacing: 0.09em; text-transform: uppercase; }

.panel {
  display: flex;
  flex-direction: column;
  gap: 12px;
  padding: 14px;
  border: 1px solid var(--rule);
  border-radius: var(--radius);
  background: var(--sheet);
}

.hint, .bits { color: var(--faded); font-size: 0.85rem; }
.bits { text-align: center; }
.segmented { display: flex; }
.segmented button { flex: 1; }

.slider { display: grid; grid-template-columns: auto 1fr; gap: 0 8px; margin: 0; font-size: 0.85rem; }
.slider .reading { color: var(--faded); font-weight: 400; text-align: end; }
.slider input { grid-column: 1 / -1; width: 100%; margin: 0; }

[role="tablist"] { flex: none; }
[role="tablist"] [role="tab"] { flex: 1; justify-content: center; }
.panel[role="tabpanel"] { margin: -4px 0 0; }

.thumbnail { flex: none; width: 30px; fill: none; stroke: #8d7a5f; stroke-width: 1.8; stroke-linecap: round; }
.thumbnail .cause { stroke: var(--ink); stroke-width: 2.2; }

/* The events go three to a row, or two in a narrow panel. A picture gives way before its word does. */
.palette-of-events { display: grid; grid-template-columns: repeat(auto-fit, minmax(max(6rem, 30%), 1fr)); gap: 6px; }
.palette-of-events button { justify-content: start; gap: 6px; min-width: 0; padding-inline: 8px; }
.palette-of-events .thumbnail { flex-shrink: 1; min-width: 0; }

.timeline { display: grid; gap: 4px; }
.timeline .bookend { color: var(--faded); font-size: 0.78rem; font-style: italic; }
.step { flex: 1; min-width: 0; }
.step > header { display: flex; align-items: center; }
.step .summary { flex: 1; display: flex; align-items: center; justify-content: start; gap: 8px; text-align: start; }
.summary small { display: block; color: var(--faded); font-size: 0.75rem; line-height: 1.2; }
.dials { display: grid; padding-top: 4px; }
.dials .slider { grid-template-columns: 5.2em 1fr; align-items: center; }
.dials .reading { display: none; }
.dials .slider input { grid-column: 2; }
.nothing-yet { padding: 14px; border: 1px dashed var(--rule); border-radius: var(--radius); text-align: center; }
.unbroken { white-space: nowrap; }
.caution { color: var(--alarm); font-size: 0.8rem; }

/* The details keep two lines while they change, so that the sliders don't jump under the pointer. */
.summary[aria-expanded="true"] small { min-height: 2.4em; }

.toolbar { display: flex; align-items: center; gap: 2px; }
.fit { flex: 1; gap: 3px; margin: 0 10px 0 0; font-size: 0.8rem; }
.fit progress { width: 100%; }

.verdict { display: grid; gap: 12px; }
.outcome { outline: none; font-family: var(--font-heading); font-size: 1.25rem; }
.stars, .story ol { display: grid; gap: 4px; margin: 0; padding: 0; list-style: none; }
.stars li, .story li { display: flex; align-items: center; gap: 8px; margin: 0; }
.stars svg { display: block; width: 22px; height: 22px; color: #a99877; }
.stars .earned svg { fill: #ffc21a; color: #8a5d00; }
.onward { display: flex; flex-wrap: wrap; gap: 8px; }
.onward > * { flex: 1; }
.story { display: grid; gap: 4px; }
.story header { display: flex; align-items: center; justify-content: space-between; }
.story .playing { border-radius: 4px; background: #ffe9a8; }
.story .eyebrow, .story small { color: var(--faded); }
.story li { font-size: 0.85rem; line-height: 1.2; }
.story small { font-size: 0.75rem; }

.help { width: min(620px, 100vw - 24px); max-width: none; background: var(--sheet); }
.help ol li + li { margin-top: 6px; }
.help h2 { outline: none; font-family: var(--font-heading); font-size: 1.5rem; }
.kinds { display: grid; grid-template-columns: repeat(auto-fit, minmax(230px, 1fr)); gap: 8px; padding: 0; }
.kinds li { display: flex; align-items: center; gap: 10px; margin: 0; font-size: 0.85rem; }

.toasts { --toasts-inset: auto auto 1rem 1rem; }

/*
 * The layouts. The cliff is .plate, the desk is <aside>, and .evidence has the log, the key and the
 * tray. Every window starts from the two columns just below, and then gets only one of three blocks:
 *
 *   Large      at least 861 wide and 600 high
 *   Upright    any other window that's no wider than it's high
 *   Sideways   the rest
 *
 * `small_screen` in src/views/sight.stet repeats the limits of 860 and 599, so change both together.
 */

/* The cliff is as wide as it can be while 280px are left for the masthead, the key and the cores. */
.game {
  --widest-cliff: max(600px, (100dvh - 280px) * var(--cliff-shape));
  --widest-page: calc(var(--widest-cliff) + var(--gutter) + var(--desk-width) + 2 * var(--page-margin));
  max-width: var(--widest-page);
  margin: 0 auto;
  padding: 0 var(--page-margin) var(--page-margin);
}

main {
  display: grid;
  grid-template-columns: minmax(0, 1fr) var(--desk-width);
  grid-template-rows: auto 1fr;
  gap: 10px var(--gutter);
}

aside { grid-area: 1 / 2 / 3; }

/* A touch on the cliff can't scroll the page, so it leaves the masthead's height, and 24px for its frame. */
.plate { width: min(100%, (100dvh - var(--masthead-height) - 24px) * var(--cliff-shape)); margin-inline: auto; }

/* Large. A long theory or log scrolls by itself, so that the cliff stays in sight. */
@media (min-width: 861px) and (min-height: 600px) {
  main { --below-masthead: calc(100dvh - var(--masthead-height) - var(--page-margin)); }
  aside { max-height: var(--below-masthead); }
  .panel { overflow-y: auto; }
  main:has(.log) { height: var(--below-masthead); grid-template-rows: auto minmax(0, 1fr); }
  .log { max-height: 100%; }

  /* The log goes below the cliff, which keeps to 45% of the window's height. */
  @media (max-width: 1199px) {
    main:has(.log) .plate { width: min(100%, 45dvh * var(--cliff-shape)); }
    main:has(.log) .evidence { display: flex; flex-direction: column; overflow-y: auto; }
    .log { flex: none; }
  }

  /* The log has a column of its own, between the cliff and the desk. */
  @media (min-width: 1200px) {
    .game:has(.log) { max-width: calc(var(--widest-page) + var(--gutter) + var(--log-width)); }
    main:has(.log) { position: relative; grid-template-columns: minmax(0, 1fr) var(--log-width) var(--desk-width); }
    main:has(.log) aside { grid-column: 3; }
    main:has(.log) .evidence { grid-area: 2 / 1; overflow-y: auto; }
    .log { position: absolute; top: 0; right: calc(var(--desk-width) + var(--gutter)); width: var(--log-width); }
  }
}

/* Upright. There's one column, and a log takes the room that's left below the cliff. */
@media (max-width: 860px) and (orientation: portrait) {
  /* The cliff's height at the window's whole width, and 16px more for its frame and a gap. */
  html { --cliff-foot: calc(100vw / (var(--cliff-shape)) + 16px); }
  .game { padding: 0 10px 16px; }
  h1 { font-size: 1.05rem; }
  .masthead > button { padding-inline: 8px; }
  main { display: flex; flex-direction: column; }
  .caption { font-size: 0.62rem; }
  .log { max-height: calc(100dvh - var(--cliff-foot) - var(--log-clearance)); }

  /* The rest scrolls under the cliff, and comes into view below it. A lower window would have no room there for the verdict. */
  @media (min-height: 420px) {
    .plate { position: sticky; top: 0; z-index: 2; }
    html { scroll-padding-top: var(--cliff-foot); }
  }
}

/* Sideways. The whole page scrolls, and a log goes beside the cliff if there's room. */
@media (orientation: landscape) and ((max-width: 860px) or (max-height: 599px)) {
  .caption { font-size: 0.62rem; }

  /* There's one column, as when upright. */
  @media (max-width: 860px) {
    .game { padding: 0 10px 16px; }
    h1 { font-size: 1.05rem; }
    .masthead > button { padding-inline: 8px; }
    main { display: flex; flex-direction: column; }
  }

  /* With a log open, the rest scrolls past the cliff. A narrower window would leave the cliff too small for its labels. */
  @media (min-width: 480px) {
    main:has(.log) { display: grid; grid-template-columns: minmax(0, 1fr) minmax(290px, 40%); column-gap: 10px; }
    main:has(.log) .plate { grid-area: 1 / 1 / 3; align-self: start; position: sticky; top: 0; }
    main:has(.log) aside { grid-area: 1 / 2; }
    .log { max-height: calc(100dvh - var(--log-clearance)); }
  }

  /* Over the smallest cliffs, the caption then needs two lines. */
  @media (480px <= width < 568px) {
    main:has(.log) .caption { width: 100%; font-size: 8px; line-height: calc(var(--caption-height) / 2); text-align: center; white-space: normal; }
  }
}
