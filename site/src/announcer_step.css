.calls {
  overflow: clip;
  margin: 0;
  padding: 0;
  border: 1px solid var(--border);
  border-radius: var(--radius);
  background: var(--card);
  list-style: none;
}

.call {
  display: grid;
  grid-template-columns: minmax(0, 2fr) minmax(0, 3fr);
  gap: 0.25rem 1rem;
  align-items: center;
  margin: 0;
  padding: 0.6rem 1rem;
  font-size: 1.1rem;
  break-inside: avoid;
}

.call + .call { border-top: 1px solid var(--border); }
.call p { margin: 0; overflow-wrap: anywhere; }
.changed { background: color-mix(in srgb, var(--announced) 11%, var(--card)); }
.cue { display: block; color: var(--announced); font-size: 0.85rem; }
.note { font-family: var(--font-heading); font-style: italic; }
h3 { margin-block: 1.25rem 0.5rem; break-after: avoid; }

@media screen and (max-width: 40rem) {
  .call { grid-template-columns: minmax(0, 1fr); }
}

@media print {
  .call { padding-block: 0.2rem; font-size: 1rem; }
}
