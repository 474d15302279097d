@import "stet/look";

@palette { color: #c0182f; gray: warm }

:root {
  --font-heading: "Iowan Old Style", "Palatino Linotype", Georgia, serif;
  --radius: 0.6rem;
  --margin: max(0.75rem, (100vw - 72rem) / 2);
  --paper: #fbf7f0;
  --sky: #cfe6f7;
  --horizon: #fdf1dc;
  --curb: #cdbfae;
  --road: #e6dccd;
  --figure-ink: #33272b;

  /* Each thing that can happen to a group has one color, all over the page. */
  --stays: #b3a79b;
  --moves: #c0182f;
  --announced: #1f62b8;
  --done: #17774f;
}

@media screen and (prefers-color-scheme: dark) {
  :root {
    --paper: #1c1719;
    --sky: #1b1d38;
    --horizon: #54395a;
    --curb: #5b5266;
    --road: #3a3444;
    --figure-ink: #b9aec4;
    --stays: #6b6164;
    --moves: #ff8590;
    --announced: #86b8ff;
    --done: #62d0a0;
  }
}

body { background: var(--paper); }

.masthead {
  position: relative;
  display: flex;
  gap: 0.25rem;
  align-items: center;
  padding: 0.7rem var(--margin);
  background: #c0182f;
  color: #fff;
}

.masthead hgroup { flex: 1; min-width: 0; }
.masthead button { color: inherit; }
.masthead button:hover { background: #0003; }
.masthead button:focus-visible { outline-color: #fff; }
.masthead h1 { font-size: clamp(1.05rem, 4.4vw, 1.6rem); }
.masthead p { color: inherit; font-size: 0.85rem; overflow-wrap: anywhere; }

.masthead::after {
  content: "";
  position: absolute;
  z-index: 1;
  inset: 100% 0 auto;
  height: 1rem;
  background: url(/bunting.svg) 0 0 / auto 100%;
}

.steps {
  position: sticky;
  z-index: 2;
  top: 0;
  gap: 0;
  padding-inline: var(--margin);
  background: var(--card);
}

.steps [role="tab"] { flex: 1 1 auto; justify-content: center; min-height: 3rem; padding-inline: 0.25rem; font-weight: 600; }

main { padding: 1.25rem var(--margin) 4rem; }
h3 { margin: 0; font-family: var(--font-sans); font-size: 0.95rem; }

.step-head { display: flex; flex-wrap: wrap; gap: 0.5rem; align-items: center; margin-bottom: 1.25rem; }
.step-head hgroup { flex: 1 1 24rem; }
.step-head hgroup h2 { font-family: var(--font-heading); font-size: 1.7rem; }

.rows { display: grid; gap: 0.35rem; margin: 0; padding: 0; list-style: none; }

.rows > li {
  display: flex;
  align-items: center;
  min-width: 0;
  min-height: 3.25rem;
  margin: 0;
  padding: 0.2rem 0.5rem;
  border: 1px solid var(--border);
  border-radius: var(--radius);
  background: var(--card);
}

@media screen and (max-width: 40rem) {
  .steps { padding-inline: 0; }
  .steps [role="tab"] { position: relative; flex: 1; flex-direction: column; gap: 0.1rem; min-height: 3.5rem; font-size: 0.72rem; }
  .steps [role="tab"] > svg { width: 1.15rem; height: 1.15rem; }
  .steps .badge { position: absolute; top: 0.3rem; left: calc(50% + 0.7rem); gap: 0; padding-inline: 0.25rem; }
  .step-head > button { flex: 1 1 auto; }
}

@media print {
  body { background: none; }
  main { padding: 0; }
  .masthead { padding: 0; background: none; color: inherit; }
  .masthead h1, .masthead::after, .steps, button { display: none; }
}
