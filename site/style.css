@import "stet/look";

@palette { color: #c9372c; gray: warm }

:root {
  --radius: 12px;
  --font-size: 16px;
  --font-heading: Rockwell, "Roboto Slab", "DejaVu Serif", Georgia, serif;
  --ink: #2d2a3e;
  --paper: #fffaf0;
  --air: #14669e;
  --perfect: #1d7a50;
  --tape: #c9372c;
  --cardboard: #d9a566;
  --cardboard-edge: #7d5530;
}

html, body, main { background: #f7eddb; }

.segmented { background: #ead9b9; }

/* Plain buttons are beige. The rest have colors of their own, and in a toast or a notice their white
   words couldn't be read on it. :where keeps the id from making this outrank other rules. */
button:not(.primary, [role="tab"], .segmented *, .toast *, :where(#notices) *) {
  background: #ead9b9;
  &:hover { background: #e0caa1; }
}

/* At the foot of a short window, Stet's notices would hide "Start the belt". */
#notices { inset-block: 3.75rem auto; }

/* A small phone has no room for a notice beside the game, so it waits until the belt stops. */
main.running ~ #notices, main.running .toasts { display: none; }

main {
  display: grid;
  grid-template-columns: minmax(0, 1fr);
  gap: 0.85rem;
  /* In a short window the page narrows, so that the warehouse and its button both show. */
  max-width: clamp(38rem, (100svh - 11rem) * 2.7, 76rem);
  margin: 0 auto;
  padding: 0.85rem clamp(0.6rem, 2vw, 1.5rem) 1.5rem;
  outline: none;
}
