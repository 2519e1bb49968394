polyline { fill: none; stroke-linecap: round; stroke-linejoin: round; }
.folded { stroke: var(--coast); }
.sunlit { stroke: var(--sunlight); }
.shadowed { stroke: var(--shade); }

.pencil polyline { stroke-width: 2.4; stroke-dasharray: 6 6; }
/* A folded suitcase goes over the same ground again and again, which would smudge any dashes. */
.pencil .folded { stroke-width: 1.4; stroke-dasharray: none; opacity: 0.8; }

.sketch circle { fill: var(--cream); }

.trail polyline { stroke-width: 3; }
.trail .folded { stroke-width: 1.8; }

.pin { fill: var(--sunlight); font: italic 15px var(--font-heading); }
.pin.folds { fill: var(--coast); }
.pin.closest, .pin.scorched, .pin.lost { fill: var(--coral); }
.pin > * { stroke: #1a2450; stroke-width: 3; paint-order: stroke; }

.doorstep { fill: var(--mint); fill-opacity: 0.12; stroke: var(--mint); stroke-dasharray: 2 3; }
.near-miss .doorstep { fill: none; stroke: var(--coral); }
.near-miss polyline { stroke: var(--coral); stroke-width: 1.5; }
.ghost { opacity: 0.55; }

.fireworks { fill: none; stroke: var(--mint); stroke-width: 2.5; stroke-linecap: round; }
.fireworks > * { animation: burst 0.9s ease-out; }
.fireworks circle { opacity: 0; }

@keyframes burst { from { scale: 0; opacity: 1; } }

@media (prefers-reduced-motion: reduce) {
  .fireworks > * { animation: none; }
}

/* This goes with orrery.css's rule for a small chart. */
@media (max-width: 600px) {
  .pin { font-size: 22px; }
}
