.difference {
  --tone: var(--muted-foreground);
  display: flex;
  flex-wrap: wrap;
  gap: 0.35rem 1rem;
  align-items: start;
  margin: 0;
  padding: 0.6rem 0.85rem 0.75rem;
  border: 1px solid var(--border);
  border-radius: var(--radius);
  background: var(--card);
}

.open, .ordered { --tone: var(--moves); }
.accepted, .blocked { --tone: var(--announced); }
.moved { --tone: var(--done); }
.open { border-color: color-mix(in srgb, var(--tone) 45%, var(--card)); }

.top { display: flex; gap: 0.5rem; align-items: center; width: 100%; }
.verdict { color: var(--tone); font-size: 0.8rem; font-weight: 700; white-space: nowrap; }
.details { display: grid; flex: 1 1 14rem; gap: 0.25rem; min-width: 0; font-size: 0.875rem; }
.details p { margin: 0; }
.situation { white-space: pre-line; }
.forecast { display: flex; gap: 0.4rem; }
.forecast :global(svg) { flex: none; margin-top: 0.15rem; }

.choices { display: flex; gap: 0.4rem; margin-inline-start: auto; }
.choices [aria-pressed="true"] { border-color: var(--tone); background: var(--tone); color: var(--card); }
