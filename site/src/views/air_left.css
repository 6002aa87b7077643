.air-left { color: var(--perfect); font-weight: 700; }
.overdrawn { padding: 0 0.25em; border-radius: 0.25em; background: var(--tape); color: white; }
