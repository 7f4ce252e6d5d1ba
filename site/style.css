@import "stet/look";
@palette { color: #8a4b1c; gray: warm }

:root {
  --font-heading: "Iowan Old Style", "Palatino Linotype", Palatino, Georgia, serif;
  --paper: #fbf4df;
  --ink: #2b2620;
}

html, body { height: 100%; overflow: hidden; background: #1f3a2e; }

/* With `hidden`, the browser would still scroll to a label that got the focus outside the window. */
.page, main { overflow: clip; }
.page { position: fixed; inset: 0; display: flex; color: var(--ink); user-select: none; }
.page.stacked { flex-direction: column; }

/* The map and its bars fill the window, or all of it that the story leaves. */
main { position: relative; flex: 1; container-type: size; }
main.reading { flex: none; width: var(--width); height: var(--height); }
.map, canvas { position: absolute; inset: 0; width: 100%; height: 100%; touch-action: none; }

.paper { background: var(--paper); border-radius: 10px; box-shadow: 0 2px 10px #0007; pointer-events: auto; }
.notice { position: absolute; inset: 40% auto auto 50%; translate: -50%; padding: 1rem 1.5rem; }

/* The bars float over the forest, and the pointer passes between their parts. The table Bars in
   framing.stet leaves room for them, and for a label, so change it if their heights change. */
main > header, main > footer { position: absolute; display: flex; gap: 8px; pointer-events: none; }
main > header { inset: 10px 10px auto; justify-content: space-between; align-items: start; }
main > footer { inset: auto 10px 10px; justify-content: center; align-items: end; flex-wrap: wrap; }

hgroup.paper { display: block; padding: 6px 14px 7px; }
h1 { margin: 0; font-size: 1.2rem; line-height: 1.3; }
h1 small { margin-left: 0.5em; font: 0.8rem var(--font-sans); white-space: nowrap; }
hgroup.paper p { margin: 0; font-size: 0.85rem; line-height: 1.3; color: inherit; }

.tally { display: flex; margin: 0; padding: 6px; list-style: none; font-size: 0.75rem; text-align: center; }
.tally li { min-width: 4.2rem; margin: 0; line-height: 1.3; }
.tally b { display: block; font-size: 1.2rem; font-variant-numeric: tabular-nums; }
.tally .moved { color: #a8321f; }
.moved button { display: block; width: 100%; border-radius: 6px; background: #a8321f; box-shadow: 0 1px 2px #0008; color: var(--paper); font: inherit; text-align: center; cursor: pointer; }
.moved button:is(:hover, [aria-expanded="true"]) { background: var(--ink); }
.moved svg { display: inline; width: 0.85em; height: 0.85em; margin-right: 0.25em; vertical-align: -0.08em; }

.hint { flex: 100%; margin: 0 0 -3px; font-size: 0.8rem; text-align: center; }
.hint span { padding: 2px 10px; border-radius: 6px; background: #14241ddd; color: var(--paper); box-decoration-break: clone; }

.buttons { display: flex; gap: 2px; padding: 5px; }
.buttons button { padding-inline: 10px; color: var(--ink); }
.buttons button[aria-pressed="true"] { background: var(--ink); color: var(--paper); }

.label {
  position: absolute;
  translate: -50% 1px;
  display: flex;
  align-items: center;
  gap: 4px;
  padding: 2px 7px 2px 3px;
  border-radius: 6px;
  background: #2b2620e6;
  color: var(--paper);
  font-size: 11.5px;
  line-height: 14px;
  font-variant-numeric: tabular-nums;
  white-space: nowrap;
  cursor: pointer;
}

/* A road that's being worked on shows through a label, and a stroke goes through it too. */
.tool-road .label, .tool-shears .label { background: #2b2620b8; }
main:not(.tool-look) .label { pointer-events: none; }
main:not(.tool-look, .reading) canvas { cursor: crosshair; }

/* A marked field shows through a label, and a click goes through it too. */
.reading .label { background: #2b2620b8; opacity: 1; pointer-events: none; }

/* The keyboard's cursor shows that the valley has the focus. */
canvas:focus-visible { outline: none; }
.cursor { position: absolute; translate: -50% -50%; width: 20px; height: 20px; border: 3px solid white; border-radius: 50%; box-shadow: 0 0 0 2px var(--ink), inset 0 0 0 2px var(--ink); pointer-events: none; }

.swatch {
  flex: none;
  width: 14px;
  height: 14px;
  border-radius: 3px;
  background: var(--livery, #e2d5a6);
  fill: none;
  stroke: #000a;
  stroke-width: 1.3;
  stroke-linecap: round;
}

aside {
  --bottom: 10px;
  position: absolute;
  right: 10px;
  bottom: var(--bottom);
  width: 17rem;
  max-height: calc(100% - var(--bottom) - 10px);
  overflow-y: auto;
  padding: 12px 14px;
  font-size: 0.85rem;
}

aside.left { right: auto; left: 10px; }
aside .close { position: absolute; top: 6px; right: 6px; }
aside h2 { display: flex; align-items: center; gap: 8px; margin: 0; font-size: 1.1rem; }
aside h2 .swatch { width: 20px; height: 20px; }
aside h3 { margin: 8px 0 3px; font: 600 0.8rem var(--font-sans); }
aside p { margin: 4px 0 0; line-height: 1.35; }
.places { display: flex; align-items: center; gap: 8px; }
.places input { flex: 1; min-width: 0; }
.demolish { display: flex; margin-top: 16px; }

/* In a window that's too low for the card, these stay in sight while the rest of it scrolls. */
.crops { position: sticky; bottom: 0; display: flex; box-shadow: 0 8px 0 8px var(--paper); }
.crops button { flex: auto; gap: 4px; padding-inline: 3px; font-size: 0.8rem; }

.choices { margin: 6px 0 0; padding: 0; list-style: none; font-size: 0.8rem; }
.choices li { display: grid; grid-template-columns: 14px 5.2em 4.2em 1fr; align-items: center; gap: 7px; margin: 0 -5px; padding: 1px 5px; border-radius: 5px; }
.choices i { font-style: normal; text-align: right; white-space: nowrap; }
.choices .is-holding, .choices .is-asking { background: color-mix(in srgb, var(--livery) 35%, var(--paper)); }
.choices .is-not_asked { opacity: 0.55; }

/* The story fills what the map leaves. framing.stet decides its size, and which side it goes on. */
.story { flex: 1; display: flex; flex-direction: column; gap: 6px; min-width: 0; min-height: 0; padding: 10px 10px 0; background: var(--paper); font-size: 0.85rem; }
.story header { display: flex; align-items: center; gap: 4px; }
.story h2 { flex: 1; min-width: 0; overflow: hidden; margin: 0; font-size: 1.1rem; text-overflow: ellipsis; white-space: nowrap; }
.story header button { flex: none; gap: 3px; }
.story header button:not(.icon) { padding-inline: 7px; }
.story [aria-pressed="true"] { background: var(--ink); color: var(--paper); }
.figures { display: flex; flex-wrap: wrap; justify-content: space-between; gap: 2px 10px; margin: 0; }
.figures dt { font-size: 0.72rem; font-weight: normal; line-height: 1.3; }
.figures dd { margin: 0; font-variant-numeric: tabular-nums; line-height: 1.3; white-space: nowrap; }
.verdict { margin: 0; color: inherit; font-weight: 600; line-height: 1.3; }

.steps { flex: 1; min-height: 0; overflow-y: auto; margin: 0 -10px; padding: 4px 6px; scroll-padding: 4px; border-top: 1px solid #0003; outline: none; list-style: none; }
.steps li { display: grid; grid-template-columns: minmax(1.4em, auto) 1fr; gap: 6px; margin: 0; padding: 4px 6px; border-radius: 6px; line-height: 1.35; cursor: pointer; }
.steps b { font-variant-numeric: tabular-nums; text-align: right; }
.steps li:hover { background: #0001; }
.steps li[aria-selected="true"] { background: var(--ink); color: var(--paper); }
.steps:focus-visible li[aria-selected="true"] { box-shadow: 0 0 0 1px var(--paper), 0 0 0 3px #a8321f; }

dialog { background: var(--paper); color: var(--ink); }
.help { width: 36rem; font-size: 0.9rem; user-select: text; }
.help h2 { outline: none; }
.help p { color: inherit; }
.grain { display: flex; align-items: center; gap: 6px; margin-right: 1em; }
.grain .swatch { width: 22px; height: 22px; }

/* In a window this narrow, a card in the corner would cover the buttons. */
@media (max-width: 1300px) {
  aside { --bottom: 88px; }
}

/* In a low window, the story is set closer, to leave room for a step. */
@media (max-height: 600px) {
  .story { gap: 3px; padding-top: 4px; font-size: 0.78rem; }
  .steps li { padding-block: 3px; line-height: 1.3; }
}

/* In a narrow window, a story that's beside the map has room at its top for only its buttons' words.
   This is the window's width and not the map's, so it needn't match the 700 below. */
@media (max-width: 700px) {
  .page:not(.stacked) .story :is(h2, button:not(.icon) svg) { display: none; }
  .page:not(.stacked) .story header button:not(.icon) { flex: auto; }
}

/* While the story is open, the bars keep to the heights that framing.stet leaves for them. */
@container (max-width: 780px) {
  .reading .buttons .wide-only { display: none; }
}

/* These are the narrow bars. The width has to match narrow_map_width in framing.stet. */
@container (max-width: 700px) {
  .wide-only { display: none; }
  main > header { flex-direction: column; align-items: stretch; gap: 4px; }
  h1 { font-size: 1rem; }
  hgroup.paper p { font-size: 0.75rem; }
  .reading :is(hgroup.paper, .hint) { display: none; }
  .tally { justify-content: space-evenly; align-items: center; padding: 3px; }
  .moved button { padding: 5px 8px; white-space: nowrap; }
  .tally b { display: inline; font-size: inherit; }
  main > footer { inset-inline: 4px; gap: 6px 4px; }
  .buttons { gap: 0; padding: 3px; }
  .buttons button { min-width: 0; padding-inline: 6px; }
  main.reading > footer { bottom: 2px; flex-wrap: nowrap; }
  .reading .buttons, .reading .buttons button { flex: 0 1 auto; min-width: 0; }
  aside, aside.left { --bottom: 56px; inset-inline: 10px; width: auto; }
}
