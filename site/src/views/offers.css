.offer { display: flex; align-items: center; justify-content: center; gap: 0.75rem; }
.offer :global(button) { flex: none; }
.offer p { margin: 0; font-size: 0.95rem; }
