svg { max-width: 100%; }

.walls { fill: var(--cardboard); stroke: var(--cardboard-edge); stroke-width: 0.5; }
.flaps { stroke: var(--cardboard); stroke-width: 1.6; stroke-linecap: round; }
.inside { fill: #5e4029; }
.grid { fill: none; stroke: #8d6845; stroke-width: 0.4; }
.bubbles { fill: #d9f1ff30; stroke: #d9f1ffb0; stroke-width: 0.4; }
