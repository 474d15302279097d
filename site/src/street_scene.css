.scene { overflow-x: auto; scrollbar-width: thin; }

.road {
  --figure-size: 100%;
  --stand: clamp(3.5rem, (100vw - 2 * var(--margin) - 1rem) / var(--count), 5rem);
  position: relative;
  height: 10.5rem;
  min-width: calc(var(--count) * var(--stand) + 2 * var(--margin));
  background:
    linear-gradient(var(--curb) 0.3rem, var(--road) 0) bottom / 100% 2.9rem no-repeat,
    url(/skyline.svg) left 0 bottom 2.9rem / auto 6.6rem repeat-x,
    linear-gradient(var(--sky), var(--horizon) 75%);
}

.head {
  position: absolute;
  top: 1.5rem;
  left: var(--margin);
  font-size: 0.75rem;
  font-weight: 600;
}

.stand {
  position: absolute;
  bottom: 0.4rem;
  left: var(--margin);
  display: grid;
  gap: 0.25rem;
  justify-items: center;
  width: var(--stand);
  translate: calc(var(--place) * 100%);
}

.open, .ordered { --tone: var(--moves); }
.accepted, .blocked { --tone: var(--announced); }
.moved { --tone: var(--done); }
.stand:not(.in_place) :global(.plate) { border-color: var(--tone); background: var(--tone); color: var(--card); }

/* When the last move is done, everyone links arms and sways, as Cologne does. */
@keyframes sway {
  25% { rotate: -7deg; }
  75% { rotate: 7deg; }
}

@media (prefers-reduced-motion: no-preference) {
  .marching :global(.figure) { transform-origin: bottom; animation: sway 1.2s ease-in-out 4; }
  .stand { transition: translate 0.8s ease-in-out, opacity 0.3s; }
  @starting-style { .stand { opacity: 0; } }
}

@media (max-width: 40rem) {
  .road { height: 8.75rem; background-size: 100% 2.9rem, auto 5rem, auto; }
}

@media print { .scene { display: none; } }
