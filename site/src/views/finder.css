.finder { display: grid; flex: 0 1 19rem }
.finder :global(input) { scroll-margin-bottom: var(--selection-height) }
.match { display: grid; padding-block: 0.25rem }

@media (max-width: 43.75em) { /* On a phone. */
  .finder { flex-grow: 1 }
}
