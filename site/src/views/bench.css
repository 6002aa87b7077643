.bench { grid-area: bench; position: relative; align-self: end; container-type: inline-size; }
svg { display: block; width: 100%; overflow: visible; cursor: pointer; }

.legs { stroke: #5b3d26; stroke-width: 6; }
.top { fill: #7a5233; }

text { font-weight: 700; text-anchor: middle; dominant-baseline: central; }
.readout { fill: var(--paper); font-size: 7.5px; }

.cost {
  fill: var(--air);
  stroke: var(--paper);
  stroke-width: 2.5;
  stroke-linejoin: round;
  paint-order: stroke;
  font-size: 12px;
  opacity: 0;
  animation: fade 1.4s ease-in;
}
.cost.perfect { fill: #1d7a50; }
.departing { opacity: 0; }

@media (prefers-reduced-motion: no-preference) {
  .departing { animation: depart 0.6s ease-in; }
  .cost { animation: fade 1.4s ease-in, rise 1.4s ease-out; }
}

@keyframes fade { 0%, 60% { opacity: 1; } }
@keyframes rise { to { transform: translateY(-24px); } }
@keyframes depart {
  0% { opacity: 1; transform: scale(1.1, 0.85); }
  20%, 35% { transform: none; }
  100% { opacity: 1; transform: translateX(-180px); }
}
