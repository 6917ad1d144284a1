@import "stet/look";

@palette { color: #e9b75c }

:root {
  --font-size: 14px;
  --font-heading: "Iowan Old Style", Palatino, Georgia, "Liberation Serif", serif;
  --radius: 10px;
  color-scheme: dark;
  background: #0d171c;
}

body { background: none; }

/* The page is always dark, like the field under a microscope. */
.page {
  --background: #0d171c;
  --card: #142229;
  --popover: #182830;
  --muted: #1b2d36;
  --secondary: #213641;
  --accent: #29424f;
  --border: #273c47;
  --foreground: #eef0e9;
  --muted-foreground: #a3b6bc;
  --input: #8199a3;
  --gold: #f2c673;
}

h1, h2, h3, p, dl, dd { margin: 0; }

/* The page is only as wide as lets the fountain and the almanac fit the window's height. */
.page { max-width: clamp(1280px, (100vh - 266px) * 960 / 660 + 496px, 1800px); margin: 0 auto; padding: 0 20px 12px; }
.page > header { position: sticky; top: 0; z-index: 1; background: var(--background); display: flex; flex-wrap: wrap; align-items: center; gap: 8px 14px; padding: 10px 0; }
.page > .alert { margin-bottom: 10px; }
h1 { margin-inline-end: auto; font-size: 1.65rem; font-weight: 400; font-style: italic; color: var(--gold); }
h2, h3 { font-family: var(--font-heading); }
h2 { font-size: 1.15rem; font-weight: 500; }
.clock { display: flex; align-items: center; gap: 14px; }
.date { font: 1.1rem var(--font-heading); font-variant-numeric: tabular-nums; }

main { display: grid; grid-template-columns: minmax(0, 1fr) 440px; gap: 16px; align-items: start; }
.outdoors { display: grid; grid-template-columns: minmax(0, 1fr); gap: 10px; }
.indoors { display: flex; flex-direction: column; gap: 10px; }

.stage { position: relative; container-type: inline-size; }

.advice {
  display: flex;
  align-items: center;
  gap: 10px;
  /* There's room for four lines, so that the jars don't jump as the advice changes. */
  min-height: 88px;
  padding: 6px 12px;
  border-radius: var(--radius);
  background: #efe3c6;
  color: #33281a;
  font: 1.07rem / 1.25 var(--font-heading);
}

.advice svg { flex: none; }

/* A line's name keeps the spaces that were typed in it, and wraps if it's too wide. */
.advice, .portrait header, .chances li, dialog h2 { white-space: pre-wrap; overflow-wrap: anywhere; }

.panel { padding: 10px 12px; border: 1px solid var(--border); border-radius: var(--radius); background: var(--card); }
.panel > header { display: flex; flex-wrap: wrap; align-items: baseline; justify-content: space-between; gap: 0 12px; margin-bottom: 6px; }

/* The canvases use the same colors, in art/strata.stet and art/flea.stet. */
.heat { --threat: #f2884b; }
.fish { --threat: #7fb069; }
.salt { --threat: #c9d9f2; }
.kin-descendant { --kin: #a5ecf0; }
.kin-mixed { --kin: #f9a8d4; }
.kin-ancestor { --kin: #ffcf70; }

/* Taking a core scrolls down to the cores, and the advice stays in view under the header. */
@media (min-width: 981px) {
  .advice { position: sticky; top: 52px; z-index: 1; box-shadow: 0 0 0 6px var(--background); }
  .bench :is(button, input, select) { scroll-margin-top: 150px; }
}

@media (max-width: 980px) {
  main { grid-template-columns: minmax(0, 1fr); gap: 10px; }

  /* In one column, things come in the order that they're used. */
  .outdoors, .indoors { display: contents; }
  .bench { order: 1; }
  .almanac { order: 2; }
}

@media (max-width: 620px) {
  .page { padding: 0 8px 16px; }
  .page > header { gap: 2px 6px; padding: 6px 0; }
  h1 { flex: 1; font-size: 1.15rem; line-height: 1; }
  .page > header > button { padding-inline: 6px; }
  .page > header > button svg { display: none; }
  .date { flex: 1; font-size: 0.95rem; }
  .clock { flex-basis: 100%; order: 1; }
}
