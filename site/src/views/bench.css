.bench {
  grid-area: bench;
  position: relative;
  align-self: end;
  container-type: inline-size;
  background: radial-gradient(closest-side, #fff6d8 30%, #fff6d800);
}
svg { display: block; width: 100%; overflow: visible; cursor: pointer; }

.legs { stroke: #5b3d26; stroke-width: 6; }
.top { fill: #7a5233; }

text { font-weight: 700; text-anchor: middle; dominant-baseline: central; }
.readout { fill: var(--paper); font-size: 8px; text-anchor: start; }
.slip { fill: #f3dcb8; font-size: 6.5px; font-weight: 400; text-anchor: end; }

.cost {
  fill: var(--air);
  stroke: var(--paper);
  stroke-width: 2.5;
  stroke-linejoin: round;
  paint-order: stroke;
  font-size: 12px;
  opacity: 0;
  animation: fade 1.4s ease-in;
}
.cost.perfect { fill: var(--perfect); }
.departing { opacity: 0; }

@media (prefers-reduced-motion: no-preference) {
  .departing { animation: depart 0.8s ease-in; }
  .lid { animation: close 0.15s 0.15s backwards; }
  .cost { animation: fade 1.4s ease-in, rise 1.4s ease-out; }
}

@keyframes fade { 0%, 60% { opacity: 1; } }
@keyframes rise { to { transform: translateY(-24px); } }
@keyframes close { from { transform: scaleY(0); } }
@keyframes depart {
  0%, 38%, 55% { opacity: 1; transform: none; }
  45% { transform: scale(1.08, 0.88); }
  100% { opacity: 1; transform: translateX(-180px); }
}

.remark {
  position: absolute;
  top: 4cqw;
  left: 50%;
  /* Words that are wider than the bench run over to the right, since the wall is on the left. */
  translate: max(-50%, 2px - 50cqw);
  margin: 0;
  padding: 0.3em 0.9em;
  border: 2px solid var(--ink);
  border-radius: 1em;
  background: var(--paper);
  font-size: max(3.9cqw, 0.7rem);
  font-weight: 600;
  white-space: nowrap;
}
.remark::after {
  content: "";
  position: absolute;
  top: calc(100% - 5px);
  left: calc(50% - 11cqw);
  width: 12px;
  height: 12px;
  border: inherit;
  border-width: 0 2px 2px 0;
  background: inherit;
  rotate: 45deg;
}

/* On a phone the bench gives up what room it must, so that the button stays on the screen. */
@media (max-width: 640px) and (orientation: portrait) {
  .bench { justify-self: center; width: clamp(12rem, 100svh - 27rem, 100%); margin-bottom: -4%; }
  .legs { display: none; }
  .remark { top: 2cqw; translate: -50%; font-size: max(3.9cqw, 0.8rem); }
}
