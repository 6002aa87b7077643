header { display: flex; flex-wrap: wrap; align-items: center; gap: 0.3rem 3vw; }
hgroup { display: block; flex: 1; }
h1 { margin: 0; color: var(--ink); font-size: clamp(1.35rem, 3vw, 2rem); line-height: 1.1; white-space: nowrap; }
hgroup p { margin: 0; font-size: 0.85rem; }
