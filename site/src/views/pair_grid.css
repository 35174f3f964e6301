.panel { container-type: inline-size }
table { flex: 1; width: 100%; border-collapse: separate; border-spacing: 2px; table-layout: fixed }
th, td { height: 1.65rem; padding: 0; border: 0; font-size: 0.75rem; text-align: center; vertical-align: middle }
th { color: var(--foreground) }
th[scope="row"] { text-align: start }
tfoot :is(th, td) { font-weight: 700 }

thead :is(th, td) { height: 3rem; vertical-align: bottom }
thead td { width: 4.25rem; color: var(--muted-foreground); font-size: 0.6875rem; text-align: start; white-space: nowrap }
thead span { writing-mode: vertical-rl; rotate: 180deg }
th.away { color: var(--muted-foreground) }
th.away span { text-decoration: line-through }

/* The heat stops well short of the full color, so that ordinary text can be read on any cell. */
tbody td {
  --tint: light-dark(#3f74dd, #4a7be0);
  border-radius: 3px;
  background: color-mix(in srgb, var(--tint) calc(var(--heat) * 0.7%), var(--muted));
  color: var(--foreground);
  forced-color-adjust: none;
}

tbody td.away { --tint: light-dark(#8a8580, #7d7873) }
tbody td.own { background: repeating-linear-gradient(135deg, transparent 0 3px, var(--border) 3px 4px) }

@media (max-width: 43.75em) { /* On a phone. */
  table { border-spacing: 1px }
  td { font-size: min(0.625rem, 3.9cqw) }
}

/* Where three digits are too wide for a column, the totals stand on end, as the names do. */
@container (width < 20.5rem) {
  tfoot span { writing-mode: vertical-rl; rotate: 180deg; line-height: 1; vertical-align: middle }
}
