.report {
  display: grid;
  gap: 0.6rem;
  padding: 1.1rem;
  border: 1px solid #ffffff22;
  border-radius: 0.8rem;
  background: #101828e8;
}

h2, h3, p, dl, dd { margin: 0; }
h2, h3 { font: italic 1.35rem var(--font-heading); letter-spacing: 0; }
dl { display: grid; gap: 0.15rem; }
dl div { display: flex; justify-content: space-between; }
dt, dd { color: inherit; font: inherit; }
.total { margin-top: 0.2rem; padding-top: 0.3rem; border-top: 1px solid #ffffff22; color: var(--gold); font-weight: 600; }
.damage, p { font-size: 0.85rem; color: #9aa9bf; }

.ending { display: grid; justify-items: center; gap: 0.2rem; margin-top: 0.3rem; text-align: center; }
.ending .stars { font-size: 1.6rem; }
.stars { display: flex; gap: 0.15em; color: #66748c; }
.earned { color: var(--gold); }
.earned :global(svg) { fill: currentColor; }

/* An upright phone has finger-sized buttons. The condition has to match the one in style.css. */
@media (max-width: 54rem) and (orientation: portrait) { button { min-height: 2.75rem; } }
