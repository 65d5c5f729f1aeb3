.board {
  /* Lines and the spider are larger where the picture is small. */
  --line: 1.5px;
  --spider-size: 1;
  position: absolute;
  inset: 0;
  width: 100%;
  fill: none;
  stroke-linecap: round;
  stroke-linejoin: round;
  touch-action: none;
  will-change: transform;
}
@media (max-width: 40rem), (max-height: 30rem) { .board { --line: 2.8px; --spider-size: 1.6; } }

.ready { cursor: crosshair; }
.ready.picking, .reworking { cursor: pointer; }

/* Shapes come and go under a finger, so the board itself takes every event. */
.board :global(*) { pointer-events: none; }

text {
  font: italic calc(var(--line) * 11) var(--font-heading);
  text-anchor: middle;
  fill: var(--gold);
  stroke: #0d141e88;
  stroke-width: 3;
  paint-order: stroke;
}

.silk, .floating { stroke: var(--silk); stroke-width: var(--line); }
.silk.cut_off { stroke: #9fb0cc; opacity: 0.5; }
.silk.taut { stroke: #ffc85c; }
.silk.straining { stroke: #ff5d4d; stroke-width: calc(var(--line) * 1.5); }
.dragline { stroke: var(--silk); opacity: 0.4; }
.glue { fill: var(--silk); }

.halo { stroke: var(--silk); stroke-width: calc(var(--line) * 0.8); opacity: 0; transition: opacity 0.2s, scale 0.15s; }
.ready .halo { opacity: 0.6; }
.ready .lit .halo { opacity: 1; scale: 1.7; stroke: var(--gold); fill: #ffd98a33; }

.forecast { stroke: var(--gold); stroke-width: var(--line); }
.forecast.sticks { --gold: #b2f5c8; }
.course { stroke-dasharray: 1 6; opacity: 0.6; }
.beads { stroke-width: calc(var(--line) * 3); }
