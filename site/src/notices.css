.notice {
  display: flex;
  flex-wrap: wrap;
  gap: 0.5rem;
  align-items: center;
  margin-bottom: 0.75rem;
  padding: 0.5rem 0.85rem;
  border: 1px dashed var(--input);
  border-radius: var(--radius);
}

.notice p { flex: 1 1 15rem; min-width: 0; margin: 0; }
.notice button { max-width: 100%; white-space: normal; }
.flag button { background: var(--card); }
.flag { border: 1px solid #e0a312; background: color-mix(in srgb, #f0b323 22%, var(--card)); font-weight: 600; }
.kept { color: var(--muted-foreground); font-size: 0.875rem; overflow-wrap: anywhere; }

.outdated { flex-wrap: nowrap; align-items: start; border: 1px solid var(--moves); background: color-mix(in srgb, var(--moves) 10%, var(--card)); }
.outdated :global(svg) { flex: none; margin-top: 0.2rem; color: var(--moves); }
.outdated p { max-height: 12em; overflow-y: auto; overflow-wrap: anywhere; }
.part { display: block; }

@media screen { .on-paper { display: none; } }
@media print { .kept, .outdated { display: none; } }
