/* app.css makes the chart smaller where the page has only one column. */
.chart { position: relative; }
.chart > svg { display: block; width: min(100%, max(100dvh - 164px, 400px)); margin: auto; }

.calendar, .light-now, .legend { position: absolute; margin: 0; }
.calendar { top: 0; left: 0; display: grid; color: var(--faint); }
.calendar b { color: var(--cream); font: 700 24px/1.1 var(--font-typed); }
.light-now { top: 0; right: 0; white-space: pre-line; font: italic 17px/1.2 var(--font-heading); text-align: right; }
.legend { bottom: 0; left: 0; padding: 0; font-size: 13px; list-style: none; }
.legend li { margin: 0; }
.legend li::before { content: ""; display: inline-block; width: 14px; margin-right: 6px; border-top: 3px solid; vertical-align: middle; }

.folded { color: var(--coast); }
.shadowed { color: var(--shade); }
.sunlit { color: var(--sunlight); }

.transport { display: flex; flex-wrap: wrap; align-items: center; justify-content: center; gap: 8px; margin-top: 12px; }
/* Where this leaves no room for the speeds, they go on a row of their own. */
.transport .day-slider { flex: 1 1 200px; width: 200px; }
.speeds { display: flex; align-items: center; gap: 8px; color: var(--faint); }
.transport .icon { background: #1f2850; }
