section.changes { flex-basis: 100% }
.files { text-decoration: underline dotted; cursor: help }

@media (min-width: 701px) {
  .changes :global(td) { height: 2.125rem; padding-block: 0.125rem; vertical-align: middle }
  .files { padding-inline-start: 1rem }
}

/* Beside the uncovered folders, a small laptop leaves this table less than 600 pixels. */
@media (min-width: 1051px) and (max-width: 1271px) {
  .changes :global(:is(td, th)) { min-width: 0; padding-inline: 0.25rem }
}
