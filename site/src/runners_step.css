.runner { margin-bottom: 1.5rem; }
.runner > header { display: flex; flex-wrap: wrap; gap: 0.25rem; align-items: center; justify-content: end; margin-bottom: 0.6rem; }
.runner hgroup { flex: 1 1 6rem; min-width: 0; }
.runner h3 { font: 700 1.3rem var(--font-heading); overflow-wrap: anywhere; }
.parade { display: none; font-size: 0.85rem; }

.job { margin-bottom: 1rem; padding-inline-start: 0.6rem; border-inline-start: 4px solid var(--stays); }
.job > header { display: flex; align-items: center; justify-content: space-between; margin-bottom: 0.3rem; break-after: avoid; }
.job h4 { margin: 0; color: var(--muted-foreground); font: 600 0.85rem var(--font-sans); }

.slips { display: grid; gap: 0.6rem; margin: 0; padding: 0; list-style: none; }

.slip {
  display: grid;
  grid-template: "stub who errand tick" / 4rem minmax(0, 17rem) minmax(0, 1fr) auto;
  column-gap: 1rem;
  align-items: center;
  overflow: hidden;
  margin: 0;
  border: 1px solid var(--border);
  border-radius: var(--radius);
  background: var(--card);
  break-inside: avoid;
}

.stub {
  display: grid;
  grid-area: stub;
  place-content: center;
  align-self: stretch;
  border-inline-end: 2px dashed var(--border);
  font: 700 1.7rem / 1.1 var(--font-heading);
  text-align: center;
}

.stub small { color: inherit; font: 600 0.7rem var(--font-sans); }
.who { grid-area: who; padding-block: 0.5rem; }
.errand { grid-area: errand; padding-block: 0.9rem; }
.errand p { margin: 0; }
.go { font-weight: 700; }
.tick { grid-area: tick; align-items: center; padding: 1rem; }
.tick input { width: 1.5rem; height: 1.5rem; }

.next { border-color: var(--moves); }
.done .errand { color: var(--muted-foreground); text-decoration: line-through; }

.ready { display: grid; gap: 0.6rem; justify-items: center; padding: 1.5rem; text-align: center; }
.ready :global(svg) { width: 3rem; height: 3rem; color: #e0a312; }
.ready h2 { margin: 0; color: var(--moves); font: italic 700 2.5rem var(--font-heading); }

.void { margin: 0.5rem 0 1rem; padding: 0.5rem 0.85rem; border: 2px solid; font-weight: 700; }

@media screen {
  .paper-only { display: none; }
  .next .stub { background: var(--moves); color: var(--card); }
  .done .stub { background: var(--done); color: var(--card); }
}

@media print {
  .off-paper { display: none; }
  .page ~ .page { break-before: page; }
  .page ~ .page .parade { display: block; }
}

@media (max-width: 54rem) {
  .slip { grid-template: "stub who tick" "stub errand errand" / 3rem minmax(0, 1fr) auto; column-gap: 0.6rem; }
  .errand { padding: 0 0.6rem 0.75rem 0; }
  .tick { padding-inline: 0 0.6rem; }
  .who :global(.figure) { display: none; }
}
