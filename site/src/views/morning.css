.briefing {
  margin: 0;
  padding: 0.6rem 1rem;
  border: 2px dashed var(--cardboard-edge);
  border-radius: var(--radius);
  background: var(--paper);
  font-size: 0.95rem;
  text-align: center;
}
strong { display: block; }
