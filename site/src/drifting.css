.streaks { stroke: white; opacity: 0.13; }
.motes { stroke: #ffeec2; stroke-width: calc(var(--line) * 1.5); opacity: 0.4; }
.lost { stroke: var(--silk); stroke-width: var(--line); }
.morsel { font: bold calc(var(--line) * 15) var(--font-heading); text-anchor: middle; fill: var(--gold); }

.ripple, .spark { stroke: var(--silk); animation: burst 0.7s ease-out forwards; }
.spark { stroke: var(--ember); stroke-width: 14; stroke-dasharray: 2 16; stroke-linecap: butt; }

@keyframes burst {
  from { scale: 0.1; }
  to { opacity: 0; }
}

@media (prefers-reduced-motion: reduce) { .streaks, .motes, .ripple, .spark { display: none; } }
