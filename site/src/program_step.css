.parade-name { max-width: 28rem; margin-bottom: 1rem; }
.program-row { display: flex; flex: 1; gap: 0.5rem; align-items: center; min-width: 0; }
.group { display: flex; flex: 1; flex-wrap: wrap; gap: 0.2rem 0.5rem; align-items: center; min-width: 0; }
.group > :global(.tag) { flex: 1 1 auto; }
.note { flex: 1.5; min-width: 0; color: var(--muted-foreground); font: italic 1rem var(--font-heading); }
