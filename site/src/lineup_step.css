.side-by-side { display: grid; grid-template-columns: repeat(2, minmax(0, 1fr)); gap: 2rem; }
h3 { margin-bottom: 0.5rem; }

.printed > li { align-items: stretch; padding: 0; }
.tap { display: flex; flex: 1; gap: 0.25rem; align-items: center; padding: 0.2rem 0.6rem; border-radius: inherit; }
.tap > :global(svg) { color: var(--moves); }
.tap[aria-disabled="false"]:hover { background: var(--accent); }
.tap[aria-disabled="true"] { background: var(--paper); opacity: 0.7; }
.tap[aria-disabled="true"] > :global(svg) { color: var(--done); }

.street-row { display: flex; flex: 1; column-gap: 0.5rem; align-items: center; min-width: 0; }
.stuck { font-size: 0.8rem; white-space: nowrap; }

.after { display: flex; flex-wrap: wrap; gap: 0.5rem; justify-content: end; margin-top: 0.75rem; }

@media (max-width: 46rem) {
  .side-by-side { grid-template-columns: minmax(0, 5fr) minmax(0, 6fr); gap: 0.4rem; font-size: 0.78rem; }
  .side-by-side :global(:is(.figure, .kind)), .tap > :global(svg) { display: none; }
  .side-by-side :global(.tag) { gap: 0.3rem; }
  .side-by-side :global(.name) { overflow: hidden; overflow-wrap: normal; text-overflow: ellipsis; }
  .side-by-side :global(.street > li) { gap: 0; padding-inline: 0; }
  .side-by-side :global(.street > li > button) { width: 1.5rem; min-width: 0; padding-inline: 0.375rem; }
  .side-by-side :global(.plate) { min-width: 1.5rem; }
  .tap { padding-inline: 0.35rem; }
  .tap[aria-disabled="true"] { text-decoration: line-through; }
  .street-row { flex-wrap: wrap; column-gap: 0; }
  .stuck { order: 1; width: 100%; }
}
