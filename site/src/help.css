h2 { outline: none; }
.halves { display: grid; gap: 0 2rem; font-size: 0.9rem; }
@media (min-width: 44rem) { .halves { grid-template-columns: 8fr 5fr; } }

p { margin: 0 0 0.7rem; }
b { display: block; font: italic 1.1rem var(--font-heading); color: var(--gold); }
.specimen { display: flex; align-items: center; gap: 0.7rem; }
svg { flex: none; width: 3.2rem; fill: none; }
