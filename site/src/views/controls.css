.controls {
  display: grid;
  grid-template: "before big after" / 1fr minmax(0, 22rem) 1fr;
  align-items: center;
  gap: 0.9rem 1.25rem;
  padding-bottom: 5px;
}

/* The empty column keeps the red button in the middle, while there's room. */
.under-way { grid-template: ". before big after take-out" / 1fr auto minmax(0, 22rem) auto 1fr; }
.under-way .take-out { grid-area: take-out; justify-self: start; }

/* It keeps its width once it reads "Used", so that nothing moves under a finger. */
.take-out { width: 14rem; }

.before { grid-area: before; justify-self: end; }
.after { grid-area: after; justify-self: start; }
.setting { max-width: 22rem; margin: 0; }

.big kbd { margin-left: 0.5rem; border-color: #fff8; background: none; color: inherit; font-size: 0.8rem; }
.big {
  grid-area: big;
  height: min(3.9rem, 12svh);
  border-radius: 16px;
  box-shadow: 0 5px 0 #7e1f18;
  font: 700 1.45rem var(--font-heading);
  touch-action: manipulation;
}
.big:active { translate: 0 4px; box-shadow: 0 1px 0 #7e1f18; }

@media (max-width: 1040px), (max-height: 560px) {
  .setting { grid-area: auto / 1 / auto / -1; justify-self: center; text-align: center; }
}

/* The page is narrow in a short window too. */
@media (max-width: 900px), (max-height: 520px) {
  .under-way { column-gap: 0.5rem; }
  .under-way .big { padding-inline: 0; }
  .take-out { width: 4.75rem; height: min(3.9rem, 12svh); min-height: 0; padding: 0 0.5rem; line-height: 1; white-space: normal; }
  .take-out :global(svg), .take-out kbd { display: none; }
}

/* A phone on its side has no room for four buttons and their keys. */
@media (max-height: 440px) {
  .under-way kbd { display: none; }
  .under-way .big { font-size: min(1.45rem, 4.2vw); }
}

/* Only an upright phone has the height for these to go one above another. */
@media (max-width: 640px) and (orientation: portrait) {
  .controls { grid-template: "big big" "before after" / 1fr 1fr; }
  /* The second row can be below the fold, so "Take it out" is level with the red button. */
  .under-way { grid-template: "big big take-out" "before after ." / 1fr 1fr auto; }
}
