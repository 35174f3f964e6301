.loads { container-type: inline-size }
.loads :global(:is(td, th)) { height: 2rem; padding: 0 0.25rem; vertical-align: middle }

/* Keeping room for every column's sort arrow would push the last column out of the panel. */
.loads :global(th:not([aria-sort$="ending"]) svg) { display: none }

.concentration b { font-size: 1.5rem; line-height: 1 }
.badge { padding-inline: 0.25rem; font-size: 0.6875rem }

.familiarity {
  display: grid;
  grid-template-columns: minmax(2rem, 1fr) 2.6rem;
  align-items: center;
}

.track { position: relative; height: 0.625rem; forced-color-adjust: none }

.fill {
  display: block;
  height: 100%;
  border-radius: 2px;
  background: color-mix(in srgb, var(--foreground) 22%, transparent);
  transition: width 0.25s;
}

.fill.can-review { background: light-dark(#3f9884, #58b39e) }
.line { position: absolute; inset-block: -0.3rem; width: 1.5px; background: var(--foreground) }

/* Where six columns are tight, the headings shrink and wrap, and a badge can go under its name. */
@container (width < 30rem) {
  .loads :global(:is(td, th)) { padding-inline: 0.125rem }
  .loads :global(:is(th, th button)) { font-size: 0.75rem; line-height: 1.2; white-space: normal }
  .loads :global(td:has(.badge)) { white-space: normal }
}

/* On a phone, the bar goes under its figure, and the sort arrow and "over" go above theirs.
   Text shrinks with the panel where a large font wouldn't fit. */
@container (width < 22rem) {
  .loads :global(td) { padding-block: 0.25rem; font-size: min(0.8125rem, 4.9cqw) }
  .loads :global(th button) { flex-direction: column-reverse; align-items: end; gap: 0; font-size: min(0.6875rem, 4.1cqw) }
  .badge.warning { display: flex; width: fit-content; margin-inline-start: auto }
  .familiarity { display: flex; flex-direction: column-reverse; align-items: stretch }
  .track { height: 0.375rem }
  .line { inset-block: -0.125rem }
}
