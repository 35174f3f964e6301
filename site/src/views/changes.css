section.changes { flex-basis: 100% }
.files { text-decoration: underline dotted; cursor: help }

/* A stuck change has the colors of an uncovered tile. */
.stuck {
  padding: 0.125rem 0.375rem;
  border-radius: 0.375rem;
  background: var(--fill);
  color: var(--ink);
  font-weight: 600;
}

@media (max-width: 43.75em) { /* On a phone. */
  .badge { white-space: normal }
}

@media (width > 43.75em) { /* On anything wider than a phone. */
  .changes :global(td) { height: 2.125rem; padding-block: 0.125rem; vertical-align: middle }
  .files { padding-inline-start: 1rem }
}

/* Six columns are tight on a tablet, and beside the uncovered folders on a small laptop, which
   leaves them less than 37.5em. Headings and badges wrap, so that the titles keep some room. */
@media (48em < width < 54em), (65.625em < width < 79.5em) {
  .changes :global(:is(td, th)) { min-width: 0; padding-inline: 0.25rem }
  .changes :global(:is(th, th button)), .badge { line-height: 1.2; white-space: normal }
  .changes :global(th button) { text-align: inherit }
  .changes :global(th:first-child) { width: 32% }
}
