.plate {
  display: inline-flex;
  flex: none;
  gap: 0.1rem;
  align-items: center;
  justify-content: center;
  min-width: 2.25rem;
  height: 1.5rem;
  padding-inline: 0.15rem;
  border: 1px solid var(--input);
  border-radius: 0.4rem;
  background: var(--card);
  color: var(--foreground);
  font-size: 0.8rem;
  font-weight: 700;
}

.plate :global(svg) { width: 0.7rem; height: 0.7rem; stroke-width: 3; }
.immovable { border-color: var(--foreground); background: var(--foreground); color: var(--card); }

.tag { display: flex; flex: 1; gap: 0.5rem; align-items: center; min-width: 0; text-align: start; }
.words { display: grid; min-width: 0; line-height: 1.25; white-space: normal; overflow-wrap: anywhere; }
.name { font-weight: 600; }
.kind { color: var(--muted-foreground); font-weight: 400; }
