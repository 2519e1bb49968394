.page {
  min-height: 100dvh;
  padding: 14px max(16px, 50vw - 780px) 32px;
  background: radial-gradient(ellipse at 50% 400px, #161f47, var(--night) 70%);
  color: var(--cream);
}

header { display: flex; flex-wrap: wrap; align-items: center; justify-content: space-between; gap: 10px 24px; margin-bottom: 12px; }
h1 { font-size: 29px; letter-spacing: 0; }
hgroup p { margin: 0; color: var(--faint); font: italic 16px var(--font-heading); }
.warning { flex-basis: 100%; margin: 0; color: var(--coral); }

.desk {
  display: grid;
  grid-template: "controls stage papers" "log log log" / 324px minmax(0, 1fr) 316px;
  align-items: start;
  gap: 20px;
}
.controls { grid-area: controls; }
.extras { display: flex; flex-wrap: wrap; align-items: center; justify-content: center; gap: 4px; margin-top: 6px; }
.extras :global(.ghost) { padding-inline: 6px; }
.log { grid-area: log; }
.stage { grid-area: stage; }
.papers { grid-area: papers; display: grid; grid-template-columns: repeat(auto-fit, minmax(min(300px, 100%), 1fr)); align-items: start; gap: 12px; }

@media (max-width: 1100px) {
  .desk { grid-template: "controls stage" "papers papers" "log log" / 324px minmax(0, 1fr); }
  .papers > :global(:first-child) { grid-row: span 2; }
}

@media (max-width: 740px) {
  .desk { grid-template: "stage" "controls" "papers" "log" / minmax(0, 1fr); }
}

/* On an upright phone, the chart stays in sight while the controls scroll under it. */
@media (max-width: 740px) and (min-height: 540px) {
  .desk { display: flex; flex-direction: column; align-items: stretch; gap: 12px; }
  .stage { order: -1; position: sticky; top: 0; z-index: 5; margin-inline: -16px; padding: 6px 12px; background: var(--night); box-shadow: 0 6px 12px #0008; }
}
