.moth { color: #fff0cf; }
.luna { color: #b2f5c8; }
.beetle { color: #ffb49b; }

.haunt circle { fill: currentColor; fill-opacity: 0.06; stroke: currentColor; stroke-opacity: 0.45; stroke-width: var(--line); stroke-dasharray: 0.1 8; }
.hint { opacity: 0.28; }

/* Its dark edge keeps it legible where silk runs behind it. */
.swarm-label {
  font: italic calc(var(--line) * 11) var(--font-heading);
  text-anchor: middle;
  fill: currentColor;
  stroke: #0d141eaa;
  stroke-width: calc(var(--line) * 2.4);
  paint-order: stroke;
}

.shimmer { fill: currentColor; opacity: 0.16; }
