.sail { transition: scale 0.35s ease-out; }
.folded .sail { scale: 0; }
.rigging { stroke: #dfe6ff; stroke-width: 0.5; }
.mirror { fill: #fffbe9; }
.facets { fill: var(--sunlight); }
.shadowed .mirror { fill: #7d74a8; }
.shadowed .facets { fill: #564e85; }

@media (prefers-reduced-motion: reduce) {
  .sail { transition: none; }
}
