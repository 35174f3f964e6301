section.changes { flex-basis: 100% }
.files { padding-inline-start: 1rem; text-decoration: underline dotted; cursor: help }
