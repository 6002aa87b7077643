@import "stet/look";

@palette { color: #c9372c; gray: warm }

:root {
  --radius: 12px;
  --font-size: 16px;
  --font-heading: Rockwell, "Roboto Slab", "DejaVu Serif", Georgia, serif;
  --ink: #2d2a3e;
  --paper: #fffaf0;
  --air: #14669e;
  --perfect: #1d7a50;
  --tape: #c9372c;
  --cardboard: #d9a566;
  --cardboard-edge: #7d5530;
}

html, body, main { background: #f7eddb; }

main {
  display: grid;
  grid-template-columns: minmax(0, 1fr);
  gap: 0.85rem;
  max-width: 76rem;
  margin: 0 auto;
  padding: 0.85rem clamp(0.6rem, 2vw, 1.5rem) 1.5rem;
  outline: none;
}
