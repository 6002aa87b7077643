.briefing {
  margin: 0;
  padding: 0.6rem 1rem;
  border: 2px dashed var(--cardboard-edge);
  border-radius: var(--radius);
  background: var(--paper);
  font-size: 0.95rem;
  text-align: center;
}
strong { display: block; }

.swap {
  --square: clamp(11px, 3.4vw, 18px);
  display: flex;
  align-items: center;
  justify-content: center;
  gap: clamp(0.25rem, 2vw, 2rem);
  margin-top: 0.4rem;
}
.goes, .comes { align-self: end; }
.goes :global(svg) { filter: grayscale(1); opacity: 0.55; }
.comes b { color: var(--perfect); }

figure { display: grid; justify-items: center; margin: 0; }
figcaption { margin: 0; color: inherit; font-size: inherit; }
b { white-space: nowrap; }
