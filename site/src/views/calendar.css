table { flex: 1; width: 100%; border-collapse: separate; border-spacing: 0; table-layout: fixed }
th, td { height: auto; padding: 0; border: 0; color: inherit; vertical-align: middle }
thead td { width: 7.25rem; padding: 0.25rem 0.5rem 0 0; color: var(--muted-foreground); vertical-align: top }
tbody tr:hover { background: var(--muted) }

.current { background: color-mix(in srgb, var(--primary-text) 14%, transparent) }
thead .current { border-radius: 0.5rem 0.5rem 0 0; color: var(--primary-text) }
tbody tr:last-child .current { border-radius: 0 0 0.5rem 0.5rem }

/* Its text shrinks where a week's column is too narrow to keep it apart from the next. */
.week {
  container-type: inline-size;
  display: flex;
  flex-direction: column;
  align-items: center;
  justify-content: end;
  gap: 0;
  width: 100%;
  height: 5.75rem;
  padding: 0.25rem 0;
  border-radius: 0.5rem;
  line-height: 1.2;
}

.week[aria-pressed="false"]:hover { background: var(--secondary) }
.week > * { font-size: min(0.8125rem, 68cqw) }
.week b { color: var(--destructive) }
.week .clear { color: var(--success) }
.week small { margin-top: 0.375rem; color: inherit; font-size: min(0.6875rem, 52cqw) }
.bar { width: 50%; border-radius: 3px 3px 0 0; background: var(--destructive); transition: height 0.25s }

label { display: flex; align-items: center; gap: 0.4rem; font-size: 0.875rem; cursor: pointer }
input { margin: 0 }

.held {
  padding: 0 0.35rem;
  border-radius: 0.3rem;
  background: var(--fill);
  color: var(--ink);
  font-size: 0.75rem;
  font-weight: 700;
}

/* The clear border spaces the squares out, and leaves no gap between them that a click could miss. */
.slot {
  display: block;
  width: 100%;
  height: 2.125rem;
  min-height: 0;
  border: solid transparent;
  border-width: 4px 2px;
  border-radius: 7px / 9px;
  background: color-mix(in srgb, var(--foreground) 7%, transparent) padding-box;
}

.slot:hover { background-color: color-mix(in srgb, var(--primary-text) 35%, transparent) }
.slot[aria-pressed="true"] { background-color: color-mix(in srgb, var(--primary-text) 60%, transparent) }
.current .slot[aria-pressed="true"] { background-color: var(--primary-text) }

/* Stet's look fills the selected week with Highlight. */
@media (forced-colors: active) {
  .bar { background: CanvasText }
  .week[aria-pressed="true"] b { color: HighlightText }
  .week[aria-pressed="true"] .bar { background: HighlightText }
}
