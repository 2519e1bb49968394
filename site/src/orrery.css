.shadow { fill: #05081a; opacity: 0.8; }
.star { fill: #dfe6ff; opacity: 0.55; }

.track { fill: none; stroke: #9fb0e0; stroke-opacity: 0.25; }
.track.destination { stroke: var(--mint); stroke-opacity: 0.6; stroke-width: 1.5; }

.name { fill: #aab6d8; font: italic 14px var(--font-heading); text-anchor: middle; }
.name.destination { fill: var(--mint); font-size: 17px; font-weight: 700; }

.bezel { fill: none; stroke: var(--brass); stroke-width: 14; }
.graduation { stroke: #5c4217; stroke-width: 1.2; }

/* A small chart's words and lines are enlarged, to be read. route.css and craft.css do that from the
   same width, which needn't agree with any of app.css's. */
@media (max-width: 600px) {
  .name { font-size: 20px; }
  .name.destination { font-size: 24px; }
}
