.ending {
  display: grid;
  grid-template-columns: min(12rem, 40%) minmax(0, 1fr);
  align-items: center;
  container-type: inline-size;
  gap: 3%;
  padding: 0.6rem 3%;
  border: 3px solid var(--ink);
  border-radius: 18px;
  background: #ffeeb0;
  color: var(--ink);
}
.sacked { background: #c5cfd8; }

h2 { margin: 0; color: var(--perfect); font: 700 clamp(1.1rem, 5.5cqw, 2rem)/1.15 var(--font-heading); outline: none; }
.sacked h2 { color: #a3241b; }
p { margin: 0.3rem 0 0; font-size: clamp(0.85rem, 3.5cqw, 1rem); }

svg { display: block; width: 100%; }
text { fill: var(--ink); font-weight: 700; text-anchor: middle; dominant-baseline: central; }

.string { fill: none; stroke: var(--ink); }
.frame { fill: #cfe3df; stroke: #c98200; stroke-width: 7; }
.plaque { fill: #ffd23f; stroke: #c98200; stroke-width: 1.5; }
.ribbon { fill: var(--tape); }
.rosette { fill: #ffd23f; stroke: var(--tape); stroke-width: 4; stroke-dasharray: 2.5 1.7; }

.pink-slip { fill: #ffb3c7; stroke: var(--ink); stroke-width: 0.6; }
.cloud { fill: #4d616b; }
.rain { stroke: var(--air); stroke-width: 1.4; stroke-linecap: round; stroke-dasharray: 5 9; }
.ground { stroke: #4d616b; stroke-width: 2.5; stroke-linecap: round; }

@media (prefers-reduced-motion: no-preference) {
  .confetti { animation: flutter 1.6s ease-out backwards; }
  .rain { animation: pour 0.4s linear 12; }
}

@keyframes flutter { from { opacity: 0; transform: translateY(-40px) rotate(-540deg); } }
@keyframes pour { to { stroke-dashoffset: -14; } }
