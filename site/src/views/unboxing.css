.unboxing {
  --square: clamp(13px, 2vw, 22px);
  display: flex;
  flex-wrap: wrap;
  align-items: end;
  gap: 0.75rem 0.5rem;
  margin: 0;
  padding: 0;
  list-style: none;
}

.thumbnails { --square: 11px; justify-content: center; }

li { display: grid; justify-items: center; margin: 0; }
b { color: var(--air); font-size: 0.9rem; }
b.perfect { color: var(--perfect); }
