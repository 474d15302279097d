.cards { display: grid; grid-template-columns: minmax(0, 1fr); gap: 0.6rem; margin: 0; padding: 0; list-style: none; }
.board { display: grid; grid-template-columns: minmax(0, 1fr); gap: 1.25rem; align-items: start; }

@media (min-width: 58rem) {
  .board { grid-template-columns: minmax(0, 4fr) minmax(0, 3fr); }
  .overview { position: sticky; top: 3.75rem; max-height: calc(100dvh - 4.5rem); overflow-y: auto; }
}
