.aim { margin: 0; font-size: 0.95rem; color: var(--muted-foreground); text-align: center; }

.primer {
  display: grid;
  grid-template-columns: repeat(auto-fit, minmax(min(18rem, 100%), 1fr));
  gap: 0.5rem 1.5rem;
}

figure { display: flex; align-items: center; gap: 0.75rem; margin: 0; }
figcaption { margin: 0; font-size: 0.95rem; color: var(--muted-foreground); }
strong { display: block; color: var(--foreground); }
b { color: var(--air); white-space: nowrap; }

.picture { --square: 19px; display: grid; place-items: center; flex: 0 0 7.5rem; }
.picture.huge { --square: 9.5px; }
