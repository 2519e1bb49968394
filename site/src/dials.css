text { fill: var(--faint); font: italic 12px var(--font-heading); }
.sun { fill: var(--sunlight); }

.throw-dial { width: 116px; cursor: grab; touch-action: none; user-select: none; }
.throw-dial.locked { cursor: not-allowed; }
.face { fill: var(--panel); stroke: var(--brass); stroke-width: 3; }
.guide { fill: none; stroke: #9fb0e044; }
.throw { stroke: var(--cream); stroke-width: 2; }
.hub { fill: var(--cream); }
.knob { fill: var(--primary); }

figure { margin: 0; }
figure svg { display: block; box-sizing: border-box; width: 100%; border: 2px solid var(--brass); border-radius: 10px; background: var(--panel); }
figcaption { margin-top: 4px; color: var(--cream); font: italic 14px var(--font-heading); }
.ray { stroke: var(--sunlight); stroke-width: 1.5; stroke-dasharray: 7 4; }
.reflected { opacity: 0.45; }
.mirror { stroke: #f4f8ff; stroke-width: 4; stroke-linecap: round; }
.push path { fill: var(--mint); stroke: var(--mint); stroke-width: 2.5; stroke-linejoin: round; }
.push text { fill: var(--mint); }
