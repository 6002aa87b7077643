.tally { display: flex; justify-content: space-around; gap: clamp(0.5rem, 3vw, 2.5rem); margin: 0; }
div { text-align: center; }
dt { color: var(--muted-foreground); font-size: 0.78rem; white-space: nowrap; }
dd { margin: 0; font: 700 1.5rem/1.1 var(--font-heading); }
.air dd { color: var(--air); }

@media (max-width: 800px) {
  .tally { order: 1; width: 100%; }
  dd { font-size: 1.2rem; }
}

/* A narrow phone has room for four figures. */
@media (max-width: 380px) {
  .hidden-on-narrow-phone { display: none; }
}
