header, dl { display: flex; align-items: baseline; justify-content: space-between; gap: 0.5rem; margin: 0; }
h3, dd { margin: 0; font: 700 1.2rem var(--font-heading); }

.time-card { width: 100%; margin: 0; border-collapse: separate; border-spacing: 0; }
th, td {
  height: auto;
  padding: 0.2rem 0.25rem;
  border-bottom: 1px dashed #c9b99c;
  background: none;
  font-size: 0.95rem;
}
:is(th, td):not(:first-child) { text-align: end; }
tbody tr:first-child td { box-shadow: inset 0 1px #8a837b; }

.row > :global(button) { flex: auto; height: 2.75rem; }
