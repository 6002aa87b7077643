header { display: flex; flex-wrap: wrap; align-items: center; justify-content: space-between; gap: 0.3rem; }
hgroup { display: block; }
h1 { margin: 0; color: var(--ink); font-size: clamp(1.35rem, 3vw, 2rem); line-height: 1.1; }
hgroup p { margin: 0; font-size: 0.85rem; }
