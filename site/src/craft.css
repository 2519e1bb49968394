.sail { transition: scale 0.35s ease-out; }
.folded .sail { scale: 0; }
.rigging { stroke: #dfe6ff; stroke-width: 0.5; }
.mirror { fill: #fffbe9; }
.facets { fill: var(--sunlight); }
.shadowed .mirror { fill: #7d74a8; }
.shadowed .facets { fill: #564e85; }

/* An outline alone, which can't be taken for a flight, and doesn't hide the world under it. */
.penciled :is(path, rect) { fill: none; stroke: var(--cream); stroke-width: 1.1; stroke-linejoin: round; }
.penciled .sail path { stroke-dasharray: 2 1.5; }
.penciled :is(.facets, .rigging) { opacity: 0.5; }
.penciled.shadowed .sail path { stroke: var(--shade); }

@media (prefers-reduced-motion: reduce) {
  .sail { transition: none; }
}

/* This goes with orrery.css's rule for a small chart. */
@media (max-width: 600px) {
  .penciled :is(path, rect) { stroke-width: 1.8; }
}
