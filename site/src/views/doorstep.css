.doorstep { display: block; width: 100%; border: 3px solid var(--ink); border-radius: 18px; }

text { font-weight: 700; text-anchor: middle; dominant-baseline: central; }
.sticker circle { fill: var(--air); }
.sticker.perfect circle { fill: var(--perfect); }
.sticker text { fill: white; }

@media (prefers-reduced-motion: no-preference) {
  .dropped { animation: drop 0.45s ease-in backwards; }
}

@keyframes drop {
  0% { transform: translateY(-100%); }
  75% { transform: none; }
  87% { transform: translateY(-3px); }
}
