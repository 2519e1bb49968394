.page {
  min-height: 100dvh;
  padding: 14px max(16px, 50vw - 780px) 32px;
  background: radial-gradient(ellipse at 50% 400px, #161f47, var(--night) 70%);
  color: var(--cream);
}

header { display: flex; flex-wrap: wrap; align-items: center; justify-content: space-between; gap: 10px 24px; margin-bottom: 12px; }
h1 { font-size: 29px; letter-spacing: 0; }
hgroup p { margin: 0; color: var(--faint); font: italic 16px var(--font-heading); }
.warning { flex-basis: 100%; margin: 0; color: var(--coral); }

.desk {
  display: grid;
  grid-template: "controls stage papers" "log log log" / 324px minmax(0, 1fr) 316px;
  align-items: start;
  gap: 20px;
}
.controls { grid-area: controls; }
.extras { display: flex; flex-wrap: wrap; align-items: center; justify-content: center; gap: 4px; margin-top: 6px; }
.extras :global(.ghost) { padding-inline: 6px; }
.log { grid-area: log; }
.stage { grid-area: stage; }
.papers { grid-area: papers; display: grid; grid-template-columns: repeat(auto-fit, minmax(min(300px, 100%), 1fr)); align-items: start; gap: 12px; }

/* The page has three columns, or two up to 1100 px wide, or one up to 740 px. Every rule that
   depends on which is below, so no other style sheet has to agree with these limits. A limit that's
   moved needs its widths moved in layout.tests and test/headings.py too. */

/* Two columns, or one. */
@media (max-width: 1100px) {
  .desk { grid-template: "controls stage" "papers papers" "log log" / 324px minmax(0, 1fr); }
  .papers > :global(:first-child) { grid-row: span 2; }
}

/* Two columns, or three. A touch screen has taller buttons, and the row under the suitcase still
   has to fit in a height of 800 px. */
@media (min-width: 741px) and (pointer: coarse) {
  .controls :global(.suitcase) { gap: 6px; }
}

/* One column. The chart is above the controls, and shrinks to leave them room. */
@media (max-width: 740px) {
  .desk { grid-template: "stage" "controls" "papers" "log" / minmax(0, 1fr); }
  .stage :global(.chart > svg) { width: min(86%, max(40dvh, 260px)); }
  .stage :global(:is(.calendar, .legend)) { font-size: 11px; }
  .stage :global(.calendar b) { font-size: 16px; }
  .stage :global(.light-now) { font-size: 14px; }
  .stage :global(.transport) { row-gap: 2px; margin-top: 6px; }
}

/* One column, on an upright phone. The chart stays in sight while the controls scroll under it. */
@media (max-width: 740px) and (min-height: 540px) {
  .desk { display: flex; flex-direction: column; align-items: stretch; gap: 12px; }
  .stage { order: -1; position: sticky; top: 0; z-index: 5; margin-inline: -16px; padding: 6px 12px; background: var(--night); box-shadow: 0 6px 12px #0008; }

  /* A control that takes the focus has to stop clear of the pinned stage. That's the chart, at most
     max(40dvh, 260px) high, and some 100 px of padding and playback controls, in two rows for a
     finger. So 376px is 260px and 116 more. From a height of 650 px, where the chart starts to grow,
     58dvh is 40dvh and at least that much more. Change these if the chart's size above changes. */
  :is(.controls, .papers, .log) :global(:is(button, input, select)) { scroll-margin-top: max(58dvh, 376px); }
}
