.crossings {
  display: grid;
  grid-template-columns: minmax(0, 1fr) clamp(2rem, 7vw, 5.5rem) minmax(0, 1fr);
  row-gap: 0.5rem;
  margin: 0;
  padding: 0.75rem;
  border: 1px solid var(--border);
  border-radius: var(--radius);
  background: var(--card);
  font-size: clamp(0.72rem, 2.5vw, 0.85rem);
}

.right { grid-column: 3; }
ol { margin: 0; padding: 0; list-style: none; }

.in_place { --tone: var(--stays); }
.open, .ordered { --tone: var(--moves); }
.accepted, .blocked { --tone: var(--announced); }
.moved { --tone: var(--done); }

/* Every row has to be the same height, or the streamers would miss them. */
.entry {
  display: flex;
  gap: 0.35rem;
  align-items: center;
  height: 2.125rem;
  margin: 0;
  padding-inline: 0.2rem;
  border-block: 2px solid var(--card);
  border-radius: 0.5rem;
  background: color-mix(in srgb, var(--tone) 13%, var(--card));
}

.entry:not(.in_place) { color: var(--tone); font-weight: 600; }
.flagged { background: color-mix(in srgb, #f0b323 30%, var(--card)); }
.name { flex: 1; overflow: hidden; text-overflow: ellipsis; white-space: nowrap; }

.streamers { position: relative; }
.streamers svg { position: absolute; width: 100%; height: 100%; }
.streamer { fill: none; stroke: var(--tone); stroke-width: 3; vector-effect: non-scaling-stroke; }
.streamer.in_place { stroke-width: 1.5; }
.streamer.open { stroke-dasharray: 6 4; }

figcaption { display: flex; flex-wrap: wrap; grid-column: 1 / -1; gap: 0.25rem 1rem; font-size: 0.75rem; }

.key::before {
  content: "";
  display: inline-block;
  width: 1.25rem;
  margin-inline-end: 0.35rem;
  border-top: 3px solid var(--tone);
  vertical-align: middle;
}

.key.open::before { border-top-style: dashed; }
