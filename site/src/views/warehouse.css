/* The columns match the widths of the two drawings, so that a square is the same size in both. */
.warehouse {
  display: grid;
  grid-template: "bench rack" 1fr "bench conveyor" auto / minmax(0, 160fr) minmax(0, 260fr);
  container-type: inline-size;
  overflow: hidden;
  border: 3px solid var(--ink);
  border-radius: 18px;
  background: repeating-linear-gradient(90deg, #cfe3df 0 58px, #c3dad6 58px 62px);
  user-select: none;
  touch-action: manipulation;
  -webkit-tap-highlight-color: transparent;
}

/* Only an upright phone has the height for these to go one above another. */
@media (max-width: 640px) and (orientation: portrait) {
  .warehouse { grid-template: "rack" "bench" "conveyor" / minmax(0, 1fr); }
}
