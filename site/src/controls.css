fieldset { display: flex; flex-flow: row wrap; align-items: center; gap: 0.6rem 2rem; margin: 0; padding: 0; border: 0; }
.sliders { flex: 99 1 18rem; display: flex; gap: 1.5rem; }
label { flex: 1; gap: 0; font-size: 0.85rem; color: #9aa9bf; }
b { color: var(--silk); font-variant-numeric: tabular-nums; }
input { width: 100%; }
.buttons { flex: auto; display: flex; flex-wrap: wrap; gap: 0.5rem; }
button { flex: auto; }
