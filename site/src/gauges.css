.gauge p { display: flex; align-items: baseline; justify-content: space-between; color: var(--faint); }
.gauge b { color: var(--cream); font: 700 15px var(--font-typed); }
.gauge > svg { display: block; width: 100%; margin-top: 2px; border-radius: 4px; background: var(--night); }
.goal { fill: var(--mint); opacity: 0.35; }
polyline { fill: none; stroke: var(--cream); stroke-width: 1.4; stroke-linejoin: round; }
circle { fill: var(--sunlight); }
.hint { color: var(--mint); font-size: 12px; }
