.loads :global(:is(td, th)) { height: 2rem; padding: 0 0.375rem }

.familiarity {
  display: grid;
  grid-template-columns: minmax(3.5rem, 1fr) 2.25rem;
  align-items: center;
}

.track { position: relative; height: 0.625rem }

.fill {
  display: block;
  height: 100%;
  border-radius: 2px;
  background: color-mix(in srgb, var(--foreground) 22%, transparent);
  transition: width 0.25s;
}

.fill.expert { background: light-dark(#3f9884, #58b39e) }
.line { position: absolute; inset-block: -0.3rem; width: 1.5px; background: var(--foreground) }
