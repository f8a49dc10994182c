@import "stet/look";

@palette { color: #2f6f6a; gray: warm }

:root {
  --ink: #2b2622;
  --paper: #fdf6e7;
  --sand: #f5e6c8;
  --fern: #35701f;
  --steady: #12657d;
  --overbalanced: #c81e2e;
  --radius: 10px;
  --font-size: 15px;
  --font-heading: Rockwell, "Roboto Slab", "DejaVu Serif", Georgia, serif;
}

.game {
  display: grid;
  grid-template: auto minmax(0, 1fr) / minmax(0, 1fr) 21.5rem;
  height: 100dvh;
  background: var(--paper);
  color: var(--ink);
}

.game > header {
  display: flex;
  grid-column: 1 / -1;
  align-items: center;
  gap: 0.5rem;
  min-height: 3.4rem;
  padding: 0.4rem 1rem;
  background: #3b211b;
  color: var(--paper);
}

.titles { display: flex; flex: 1; flex-wrap: wrap; align-items: baseline; gap: 0 1.5rem; }
.titles h1 { margin: 0; color: #f6b95f; font-size: 1.3rem; }
.titles h2 { margin: 0; font-size: 1.05rem; font-weight: 400; white-space: pre-wrap; overflow-wrap: anywhere; }

.game > header button { border: none; background: #ffffff1c; color: inherit; box-shadow: none; }
.game > header button:hover { background: #ffffff38; }
.game > header button:focus-visible { outline-color: var(--paper); }

/* The caption's row has room for two lines. If it needs more, the picture gives way. */
.game > main {
  display: grid;
  grid-template: minmax(0, 1fr) minmax(4.4rem, auto) / minmax(0, 1fr);
  position: relative;
  overflow: clip;
  container-type: inline-size;
}

.game > main.waiting { grid-template: none; grid-area: 2 / 1 / -1 / -1; place-items: center; background: var(--sand); }

/* At the bottom, a toast would cover a phone's buttons. */
.toasts { --toasts-inset: 3.8rem auto auto 0.6rem; }

.picture { overflow: visible; user-select: none; }

.hour-morning { --zenith: #a9d6d2; --haze: #fbeccb; --horizon: #fbd5a5; --far-hills: #f3cfab; --near-hills: #edbf9b; }
.hour-noon { --zenith: #7dbde6; --haze: #cfeaf2; --horizon: #f6f1d8; --far-hills: #cfdcd8; --near-hills: #c9cdbc; }
.hour-evening { --zenith: #8a7cb8; --haze: #f5b3a6; --horizon: #ffd28c; --far-hills: #e2a8a4; --near-hills: #d39b9f; }

/* On a narrow screen, the panel goes under the picture. */
@media (max-width: 56rem) and (orientation: portrait) {
  .game { grid-template: auto minmax(18rem, 1fr) auto / minmax(0, 1fr); height: auto; min-height: 100dvh; }
  .game > header { padding-inline: 0.7rem; }
  .titles { flex-direction: column; }
  .titles h1 { font-size: 1rem; }
  .titles h2 { font-size: 0.9rem; }
}

@media (max-height: 30rem) {
  .game > header { min-height: 0; padding-block: 0.2rem; }
}
