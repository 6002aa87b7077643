.delivery { display: grid; grid-template-columns: minmax(0, 4fr) minmax(0, 3fr); gap: 1rem; }

.note {
  display: grid;
  align-content: space-evenly;
  gap: 0.9rem;
  padding: 1.1rem clamp(0.9rem, 3vw, 2rem);
  border: 3px solid var(--ink);
  border-radius: 18px;
  background: var(--paper);
  text-align: center;
}

h2 { margin: 0; font: 700 1.2rem/1.3 var(--font-heading); outline: none; }
h2 strong { display: block; color: var(--air); font-size: 4.8rem; line-height: 1; }

.stars { margin: 0; color: #c98200; font-size: 1.8rem; line-height: 1.2; letter-spacing: 0.1em; }
q { font-style: italic; }

dl { display: block; margin: 0; }
dl div { display: flex; justify-content: space-between; padding: 0.25rem 0; border-top: 1px dashed #c9b99c; }
dd { margin: 0; font-weight: 700; }

.row > :global(button) { flex: auto; height: 2.75rem; }

/* In a week the note shares its column with the time card. */
.in-week .note { gap: 0.5rem; padding-block: 0.75rem; }
.in-week h2 strong { display: inline; font-size: 2.2rem; }
.in-week .scene { grid-row: span 2; display: flex; flex-direction: column; gap: 1rem; }
.in-week .scene > :global(.doorstep) { flex: 1; }

/* The page is narrow in a short window too. */
@media (max-width: 900px), (max-height: 520px) {
  .in-week .scene { grid-row: auto; }
  .evening { grid-column: 1 / -1; }
}

@media (max-width: 900px) and (orientation: portrait) {
  .delivery { grid-template-columns: minmax(0, 1fr); }
}
