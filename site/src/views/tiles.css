.treemap { display: flex; flex: 1; min-height: 34rem; margin: -2px }
.tiles { position: relative; flex: 1 }
.frame { position: absolute; display: flex; padding: 2px }

.group {
  display: flex;
  flex: 1;
  flex-direction: column;
  min-width: 0;
  padding: 0 2px 2px;
  border-radius: 0.5rem;
  background: color-mix(in srgb, var(--foreground) 5%, transparent);
}

.heading { min-height: 0; padding: 0.2rem 0.375rem 0.05rem; font-size: 0.75rem; text-align: start }
.heading:hover { color: var(--primary-text) }
.heading b::after { content: "/"; opacity: 0.5 }

.tile {
  container-type: size;
  display: flex;
  flex: 1;
  flex-direction: column;
  align-items: stretch;
  justify-content: start;
  gap: 0.125rem;
  min-width: 0;
  min-height: 0;
  padding: 0.375rem 0.5rem;
  overflow: hidden;
  border-radius: 0.375rem;
  background: var(--fill);
  color: var(--ink);
  line-height: 1.25;
  text-align: start;
  transition: background-color 0.35s, color 0.35s, opacity 0.2s;
}

.tile:hover { box-shadow: inset 0 0 0 1.5px currentColor }
.tile b { flex: none; overflow: hidden; font-size: 0.875rem; text-overflow: ellipsis }

/* The stripes mark an uncovered folder for people who can't tell the colors apart. */
.tile.level-uncovered {
  background-image: repeating-linear-gradient(135deg, transparent 0 7px, #0002 7px 10px);
}

.experts { display: flex; flex-wrap: wrap; column-gap: 0.45em; font-size: 0.75rem }

.suggested {
  display: flex;
  align-items: center;
  align-self: start;
  gap: 0.25rem;
  margin-top: auto;
  padding: 0.0625rem 0.4rem;
  border-radius: 1rem;
  background: #fff;
  color: #8f1b30;
  font-size: 0.75rem;
  font-weight: 600;
}

.faded { opacity: 0.3 }
.selected { z-index: 1 }
.selected > * { outline: 3px solid var(--primary-text); outline-offset: 0 }

@container (width < 4.25rem) or (height < 3rem) {
  .tile b { font-size: 0.75rem }
  .experts { font-size: 0.6875rem; line-height: 1.15 }
}

/* A short tile has its learner beside its name. */
@container (width > 5.5rem) and (height < 3.5rem) {
  .suggested { order: -1; align-self: end; margin: -0.125rem -0.125rem -1.0625rem 0 }
}

@media (max-width: 700px) {
  .treemap { min-height: 68rem }
  .tile { padding: 0.25rem 0.375rem }
}
