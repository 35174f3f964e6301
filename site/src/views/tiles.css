/* The height is fixed, so that a longer answer under the map can't squeeze it. */
.treemap { display: flex; height: 34rem; margin: -2px }
.treemap button { scroll-margin-bottom: var(--selection-height) }
.tiles { position: relative; flex: 1 }
.frame { position: absolute; display: flex; padding: 2px }

.group {
  display: flex;
  flex: 1;
  flex-direction: column;
  min-width: 0;
  padding: 0 2px 2px;
  border-radius: 0.5rem;
  background: color-mix(in srgb, var(--foreground) 5%, transparent);
}

.heading { min-height: 0; padding: 0.2rem 0.375rem 0.05rem; font-size: 0.75rem; text-align: start }
.heading:hover { color: var(--primary-text) }
.heading b::after { content: "/"; opacity: 0.5 }

/* The learner goes beside the name if there's room, and else under it. The reviewers come last,
   so only they can be cut off, and the tile's tip has them all. */
.tile {
  container-type: size;
  display: flex;
  flex: 1;
  flex-wrap: wrap;
  align-content: start;
  align-items: center;
  justify-content: space-between;
  gap: 0.125rem 0.25rem;
  min-width: 0;
  min-height: 0;
  padding: 0.375rem 0.5rem;
  overflow: hidden;
  border-radius: 0.375rem;
  background: var(--fill);
  color: var(--ink);
  line-height: 1.25;
  text-align: start;
  transition: background-color 0.35s, color 0.35s, opacity 0.2s;
}

.tile:hover { box-shadow: inset 0 0 0 1.5px currentColor }
.tile b { overflow: hidden; font-size: 0.875rem; text-overflow: ellipsis }

/* The stripes mark an uncovered folder for people who can't tell the colors apart. */
.tile.level-uncovered {
  background-image: repeating-linear-gradient(135deg, transparent 0 7px, #0002 7px 10px);
}

.reviewers { display: flex; flex-basis: 100%; flex-wrap: wrap; align-items: baseline; column-gap: 0.45em; font-size: 0.75rem }
.suggested { display: flex; align-items: center; gap: 0.25rem; padding-block: 0.0625rem; font-size: 0.75rem; font-weight: 600 }

.faded { opacity: 0.3 }
.selected { z-index: 1 }
.selected > * { outline: 3px solid var(--primary-text); outline-offset: 0 }

@container (width < 4.25rem) or (height < 3rem) {
  .tile b { font-size: 0.75rem }
  .reviewers { font-size: 0.6875rem; line-height: 1.15 }
}

/* A narrow tile has no room for the learner's cap. */
@container (width < 4.5rem) {
  .suggested { margin-inline: -0.25rem; padding-inline: 0.25rem; font-size: 0.6875rem }
  .suggested :global(svg) { display: none }
}

/* The tiles are narrowest where the calendar first fits beside the map. */
@media (65.625em < width < 70em) {
  .tile { padding-inline: 0.375rem }
}

@media (max-width: 43.75em) { /* On a phone. */
  .treemap { height: 68rem }
  .tile { padding: 0.25rem 0.375rem }
}

/* Stet's look fills a pressed button with Highlight. */
@media (forced-colors: active) {
  .heading[aria-pressed="true"] { color: HighlightText }
}
