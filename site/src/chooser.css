.places { display: grid; grid-template-columns: repeat(auto-fit, minmax(12rem, 1fr)); gap: 0.75rem; }
.place { display: block; height: auto; padding: 0.4rem; border: 1px solid #ffffff22; border-radius: 1.1rem; text-align: start; }
.place:hover { border-color: var(--gold); }
.about { display: grid; gap: 0.2rem; padding: 0.5rem 0.4rem 0.3rem; }
strong { font: italic 1.2rem var(--font-heading); }
