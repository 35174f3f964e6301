section.changes { flex-basis: 100% }
.files { text-decoration: underline dotted; cursor: help }

@media (min-width: 701px) {
  .changes :global(td) { height: 2.125rem; padding-block: 0; vertical-align: middle }
  .files { padding-inline-start: 1rem }
}
