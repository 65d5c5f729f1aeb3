fieldset { display: flex; flex-flow: row wrap; align-items: center; gap: 0.6rem 1.5rem; margin: 0; padding: 0; border: 0; }

/* These two take turns in one place, and are one size so that nothing else moves. */
.sliders, .jobs { flex: 99 1 22rem; display: flex; align-items: center; min-height: 2.75rem; }
.sliders { gap: 1.5rem; }
.jobs { gap: 0.5rem; }

label { flex: 1; gap: 0; font-size: 0.85rem; color: #9aa9bf; }
b { color: var(--silk); font-variant-numeric: tabular-nums; }
input { width: 100%; }
.buttons { flex: auto; display: flex; flex-wrap: wrap; gap: 0.5rem; }
.buttons button { flex: auto; }
button[aria-pressed="true"] { background: var(--lit); color: #0d141e; }
