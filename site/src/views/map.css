.key { display: flex; flex-wrap: wrap; align-items: center; justify-content: space-between; gap: 0.5rem }
.key .note { display: flex; flex-wrap: wrap; align-items: center; gap: 0.25rem 0.75rem; margin: 0 }

/* The key has no tile's color behind this mark, so an outline shows its shape. */
.key .mark-suggested { box-shadow: 0 0 0 1px currentColor }

.count-plan { margin: 0; font-size: 0.875rem; white-space: nowrap }

.legend {
  display: flex;
  flex-wrap: wrap;
  gap: 0.375rem 1.25rem;
  margin: 0;
  padding: 0;
  list-style: none;
}

.legend b {
  display: inline-block;
  min-width: 1.875rem;
  margin-inline-end: 0.125rem;
  padding-block: 0.125rem;
  border-radius: 0.375rem;
  background: var(--fill);
  color: var(--ink);
  text-align: center;
}

/* This stays at the window's edge until the map's end is in sight. It has room for the usual
   answers, so that it seldom grows over the folder that was clicked. */
.selection {
  position: sticky;
  bottom: 0;
  z-index: 2;
  display: flex;
  flex-wrap: wrap;
  align-content: center;
  align-items: baseline;
  gap: 0 1rem;
  min-height: var(--selection-height);
  margin: 0 calc(-1 * var(--panel-padding)) calc(-1 * var(--panel-padding));
  padding: 0.25rem var(--panel-padding);
  border-top: 1px solid var(--border);
  border-radius: 0 0 0.75rem 0.75rem;
  background: var(--card);
}

nav { display: flex; align-items: baseline; font-family: var(--font-mono) }
nav [aria-current] { color: var(--foreground); font-weight: 700; text-decoration: none }

nav button + button::before {
  content: "/" / "";
  display: inline-block;
  margin-inline: 0.25rem;
  color: var(--muted-foreground);
  font-weight: 400;
}

/* Stet's look fills the current folder with Highlight. */
@media (forced-colors: active) {
  nav [aria-current], nav [aria-current]::before { color: HighlightText }
}
