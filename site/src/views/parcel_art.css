svg { max-width: 100%; }

.walls { fill: var(--cardboard); stroke: var(--cardboard-edge); stroke-width: 0.5; }
.flaps { stroke: var(--cardboard); stroke-width: 1.6; stroke-linecap: round; }
:global(.departing) .flaps { display: none; }
.inside { fill: #5e4029; }
.grid { fill: none; stroke: #8d6845; stroke-width: 0.4; }
.bubbles { fill: #d9f1ff30; stroke: #d9f1ffb0; stroke-width: 0.4; }
.fold { fill: none; stroke: var(--cardboard-edge); stroke-width: 0.4; }
.tape { fill: var(--tape); }
.label { fill: var(--paper); }
.barcode { stroke: var(--ink); stroke-width: 3.6; stroke-dasharray: 0.4 0.5 1 0.4 0.3 0.7; }

/* Only the parcel on the bench moves. A new piece flies in from the end of the belt. */
@media (prefers-reduced-motion: no-preference) {
  :global(.packing) .piece { transition: transform 0.3s ease-in-out; animation: fly-in 0.3s ease-out; }
  :global(.packing) .carton { animation: unfold 0.3s cubic-bezier(0.3, 1.5, 0.6, 1); }
}

@keyframes fly-in { from { transform: translate(100px, -14px) rotate(0deg); } }
@keyframes unfold { from { transform: scale(0.5, 0.2); } }
