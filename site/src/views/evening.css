header, dl { display: flex; align-items: baseline; justify-content: space-between; gap: 0.5rem; margin: 0; }
h3, dd { margin: 0; font: 700 1.2rem var(--font-heading); }

.time-card { --row-background: transparent; border: 0; border-radius: 0; background: none; }
.time-card :global(:is(th, td)) {
  height: auto;
  padding: 0.2rem 0.25rem;
  border-bottom: 1px dashed #c9b99c;
  background: none;
  font-size: 0.95rem;
}

.row > :global(button) { flex: auto; height: 2.75rem; }
