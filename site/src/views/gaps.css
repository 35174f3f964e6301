.gaps {
  display: grid;
  grid-template-columns: repeat(auto-fill, minmax(min(20rem, 100%), 1fr));
  gap: 0.5rem;
  margin: 0;
  padding: 0;
  list-style: none;
}

li {
  display: grid;
  gap: 0.5rem;
  margin: 0;
  padding: 0.625rem 0.75rem;
  border: 1px solid var(--border);
  border-radius: 0.5rem;
}

.selected { border-color: var(--primary-text); background: var(--selected) }
li header { display: flex; flex-wrap: wrap; align-items: baseline; justify-content: space-between; column-gap: 0.75rem }
li .link { font-family: var(--font-mono); font-weight: 700 }
.cause { color: var(--destructive); font-size: 0.75rem }

.learner { display: grid; grid-template-columns: auto 1fr 3.25rem; align-items: center; gap: 0.5rem }
.learner small { display: block; color: var(--muted-foreground); font-size: 0.75rem }
.readiness { display: grid; gap: 0.125rem; text-align: end }
progress { width: 100%; forced-color-adjust: none }
.empty { display: grid; justify-items: center; gap: 0.5rem; padding-block: 2rem 1rem; color: var(--success) }
.no-learner { font-size: 0.8125rem }
