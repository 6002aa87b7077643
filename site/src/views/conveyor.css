.conveyor { grid-area: conveyor; display: block; width: 100%; }

.legs { stroke: #6d7f88; stroke-width: 4; }
.band { fill: var(--ink); stroke: var(--ink); }
.tread { stroke: #8d8aa8; stroke-width: 1; stroke-dasharray: 3 4; }
.roller { fill: none; stroke: #8d8aa8; stroke-width: 1.6; stroke-dasharray: 3 2; }
.scanner { fill: var(--ink); }
.beam { stroke: #ff3b30; stroke-width: 0.7; stroke-dasharray: 2 1; }

text {
  fill: var(--paper);
  font-size: 6px;
  font-weight: 700;
  text-anchor: middle;
  dominant-baseline: central;
}

@media (max-width: 640px) {
  text { font-size: 8.5px; }
}
