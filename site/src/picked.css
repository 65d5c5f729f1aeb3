.picked { stroke: var(--lit); stroke-width: calc(var(--line) * 2); }
.glow { stroke: var(--lit); stroke-width: calc(var(--line) * 8); opacity: 0.25; }

/* Warnings are broad and broken, so that they aren't taken for silk that's under strain. */
.warned { stroke: var(--ember); stroke-width: calc(var(--line) * 4); }
.falling { stroke-dasharray: 11 9; stroke-linecap: butt; }
.stranded { stroke-dasharray: 0.1 30; stroke-width: calc(var(--line) * 5); }

.gain {
  font: bold calc(var(--line) * 11) var(--font-heading);
  text-anchor: middle;
  fill: var(--lit);
  stroke: #0d141ecc;
  stroke-width: calc(var(--line) * 2.4);
  paint-order: stroke;
}

.summary { flex: 1 1 9rem; display: grid; margin: 0; font-size: 0.8rem; line-height: 1.25; color: #9aa9bf; }
b { color: var(--lit); }
.caution { color: var(--ember); }
