@import "stet/look";

/* The controls are blue, which leaves the warm colors to mean risk. */
@palette { color: #2f55a4; gray: warm }

:root {
  --font-heading: "Iowan Old Style", Charter, Georgia, serif;
  --panel-padding: 1rem;
  --selection-height: 3.125rem;
  --paper: light-dark(#f6f3ed, #151413);
}

html, body { background: var(--paper) }

.level-shared { --fill: light-dark(#cbe5dc, #24463f); --ink: light-dark(#173f35, #cdeae1) }
.level-two { --fill: light-dark(#f8e7ab, #5c5022); --ink: light-dark(#4d3d05, #fbefc2) }
.level-one { --fill: light-dark(#f6ae72, #94501a); --ink: light-dark(#472102, #fff3e6) }
.level-uncovered { --fill: light-dark(#b3263f, #cf2f4c); --ink: #fff }

/* A level's color is its meaning, so a high contrast theme mustn't replace it. */
[class*="level-"] { forced-color-adjust: none }

/* The learners' marks are the same on a tile and in the map's key. */
.mark-ready { padding-inline: 0.25em; border: 1px dashed; border-radius: 0.25rem; font-style: italic }
.mark-suggested { padding-inline: 0.4rem; border-radius: 1rem; background: #fff; color: #8f1b30; forced-color-adjust: none }

.dashboard {
  display: grid;
  grid-template-columns: minmax(0, 1fr);
  gap: 1rem;
  max-width: 96rem;
  margin-inline: auto;
  padding: 1.25rem 1.5rem 2rem;
}

.masthead { display: flex; flex-wrap: wrap; align-items: center; gap: 0.75rem 1rem }
.masthead hgroup { flex: 1 1 15rem }
.masthead h1 { font-size: 1.75rem; line-height: 1.1 }

.band { display: grid; grid-template-columns: 24.5rem minmax(0, 1fr); gap: 1rem }

/* If a folder with few changes could shorten the page by much, the map would slide down. */
.band.lower { min-height: 100vh; align-content: start; align-items: start }

.details { display: flex; flex-wrap: wrap; gap: 1rem }
.details > * { flex: 1 1 25rem }

.panel {
  display: flex;
  flex-direction: column;
  gap: 0.75rem;
  min-width: 0;
  padding: var(--panel-padding);
  border: 1px solid var(--border);
  border-radius: 0.75rem;
  background: var(--card);
}

.panel > header {
  display: flex;
  flex-wrap: wrap;
  align-items: start;
  justify-content: space-between;
  gap: 0.5rem 1rem;
}

.panel > header > hgroup { flex: 1 1 12rem }
.panel :is(table, tr) { --row-background: var(--card) }
.panel h2 { font-family: var(--font-heading); font-size: 1.3rem }
.panel hgroup p, .note { color: var(--muted-foreground); font-size: 0.8125rem }

.panel hgroup p b { color: var(--primary-text) }

/* At the foot of the window, a toast would cover the selected folder's answer. */
.toasts { --toasts-inset: 0.5rem auto auto 0.5rem }

.slider { gap: 0.25rem; font-size: 0.8125rem; font-weight: 400 }
.slider input { width: 100%; height: 1.25rem; min-height: 0 }

/* Every break is in ems, since what has to fit grows with the browser's font size. A media query
   can't use a variable, so other sheets repeat these two. test/support/widths.mjs lists all of the
   breaks, and test/breaks.mjs checks that the sheets keep to that list. */
@media (max-width: 65.625em) { /* In one column, which is up to 1050 pixels with the usual font. */
  .band { grid-template-columns: minmax(0, 1fr) }
}

@media (max-width: 43.75em) { /* On a phone, which is up to 700 pixels with the usual font. */
  :root { --panel-padding: 0.75rem; --selection-height: 4.375rem }
  .dashboard { padding: 1rem 0.5rem }
}
