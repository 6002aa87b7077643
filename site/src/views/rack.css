.rack {
  --square: 1.4cqw;
  grid-area: rack;
  align-self: end;
  display: flex;
  align-items: end;
  margin: 0 0 -4px;
  padding: 0;
  list-style: none;
}

li { flex: auto; display: grid; justify-items: center; margin: 0; }

p {
  width: 100%;
  margin: -2px 0 0;
  padding: 0.25em 0;
  background: #4d616b;
  color: var(--paper);
  font-size: max(0.62rem, 1.35cqw);
  line-height: 1.25;
  text-align: center;
  white-space: nowrap;
  transition: background 0.2s, color 0.2s;
}
[aria-current="true"] p { background: #ffd23f; color: var(--ink); }

@media (max-width: 640px) {
  b { display: block; }
}

@media (max-width: 640px) and (orientation: portrait) {
  .rack { --square: 1.5vw; margin: 0.2rem 0 0; }
  b { font-size: 0.85rem; }
}
