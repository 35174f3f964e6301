.loads :global(:is(td, th)) { height: 2rem; padding: 0 0.25rem; vertical-align: middle }

/* Keeping room for every column's sort arrow would push the last column out of the panel. */
.loads :global(th:not([aria-sort$="ending"]) svg) { display: none }

.concentration b { font-size: 1.5rem; line-height: 1 }
.badge { padding-inline: 0.25rem; font-size: 0.6875rem }

.familiarity {
  display: grid;
  grid-template-columns: minmax(2rem, 1fr) 2.6rem;
  align-items: center;
}

.track { position: relative; height: 0.625rem }

.fill {
  display: block;
  height: 100%;
  border-radius: 2px;
  background: color-mix(in srgb, var(--foreground) 22%, transparent);
  transition: width 0.25s;
}

.fill.expert { background: light-dark(#3f9884, #58b39e) }
.line { position: absolute; inset-block: -0.3rem; width: 1.5px; background: var(--foreground) }
