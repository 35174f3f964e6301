ul { margin: 0; padding: 0; list-style: none }
li { margin: 0 }
span { white-space: nowrap }

.agendas > li {
  display: grid;
  grid-template-columns: 13rem minmax(0, 1fr);
  gap: 0.5rem 1rem;
  padding-block: 0.75rem;
  border-top: 1px solid var(--border);
}

h3 { font-family: var(--font-mono); font-size: 0.875rem; font-weight: 700 }
.agendas .open.danger { color: var(--destructive) }
.agendas .open.success { color: var(--success) }
.choices { display: grid; align-content: start; gap: 0.5rem }

.entry {
  display: grid;
  grid-template-columns: auto minmax(0, 1fr) auto;
  align-items: center;
  gap: 0.5rem;
  padding: 0.375rem 0.25rem 0.375rem 0.625rem;
  border: 1px solid transparent;
  border-radius: 0.5rem;
  background: var(--selected);
}

.entry > div { display: flex; flex-wrap: wrap; align-items: center; gap: 0.125rem 0.5rem }
.on-hold { border: 1px dashed var(--warning); background: none }

.offers { display: grid; grid-template-columns: repeat(auto-fill, minmax(13.25rem, 1fr)); gap: 0.5rem }

.offer {
  display: grid;
  grid-template-columns: 1fr auto;
  grid-template-rows: auto 1fr auto;
  gap: 0.125rem;
  padding: 0.375rem 0.375rem 0.375rem 0.5rem;
  border: 1px solid var(--border);
  border-radius: 0.5rem;
}

.offer b { align-self: center }
.offer :is(p, small) { grid-column: 1 / -1; margin: 0; font-size: 0.8125rem }
.offer small, .no-offer { color: var(--muted-foreground) }

@media (max-width: 43.75em) { /* On a phone. */
  .agendas > li { grid-template-columns: minmax(0, 1fr) }
  .offers { grid-template-columns: repeat(auto-fill, minmax(8.5rem, 1fr)); gap: 0.25rem }
}
