.finder { flex: 0 1 19rem }
.match { display: grid }

@media (max-width: 700px) {
  .finder { flex-grow: 1 }
}
