.suitcase {
  container-type: inline-size;
  position: relative;
  display: grid;
  gap: 12px;
  margin-top: 20px;
  padding: 20px 22px 22px;
  border-radius: 20px;
  background: linear-gradient(160deg, #6d3d23, #482616);
  box-shadow: 0 12px 30px #0008, inset 0 1px #fff3;
  /* The stitching. */
  outline: 1.5px dashed #d9b07a88;
  outline-offset: -9px;
}

/* The handle. */
.suitcase::before {
  content: "";
  position: absolute;
  inset: -20px calc(50% - 48px) 100%;
  border: 9px solid #7d4a2b;
  border-bottom: 0;
  border-radius: 16px 16px 0 0;
}

fieldset { display: grid; gap: 6px; min-width: 0; margin: 0; padding: 0; border: 0; }
legend { margin-bottom: 4px; color: var(--sunlight); font: italic 700 17px var(--font-heading); }

.throw { display: grid; grid-template-columns: auto minmax(0, 1fr); align-items: center; gap: 0 14px; }
.throw > :global(svg) { grid-row: span 2; }

.figure { display: flex; align-items: center; gap: 5px; font-weight: 400; white-space: nowrap; }
.figure > :first-child { flex: 1; }
.unit { width: 22px; font-size: 12px; }

input[type="number"] {
  flex: none;
  width: 52px;
  height: 28px;
  min-height: 0;
  padding: 0 6px;
  border-color: #a87b4e;
  background: #2c160c;
  color: var(--cream);
  font: 700 15px var(--font-typed);
  text-align: right;
  appearance: textfield;
}
input::-webkit-inner-spin-button { display: none; }
input.setting-slider { display: block; width: 100%; height: 22px; min-height: 0; }

.ends { display: flex; align-items: center; justify-content: space-between; gap: 6px; }
.ends button { border-color: #a87b4e; background: #0003; color: var(--cream); }
.span { font-size: 13px; white-space: nowrap; }

.toss { height: 46px; font: 700 19px var(--font-heading); }

/* Where a name and its field share a row with something else and won't fit, the name goes on top. */
@container (width < 280px) {
  :is(.throw, .ends) .figure { flex-wrap: wrap; row-gap: 0; }
  :is(.throw, .ends) .figure > :first-child { flex-basis: 100%; }
  .ends .figure { flex: 1; }
  .ends button { padding-inline: 6px; }
}
