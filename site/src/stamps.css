.stamps { display: flex; gap: 8px; max-width: 100%; height: auto; padding: 4px; overflow-x: auto; border: 0; background: none; box-shadow: none; }
.stamps :global([role="tab"]) { flex: none; height: auto; margin: 0; padding: 0; border: 0; background: none; box-shadow: none; opacity: 0.76; transition: opacity 0.15s, rotate 0.15s; }
.stamps :global([role="tab"]:hover) { opacity: 0.9; }
.stamps :global([role="tab"][aria-selected="true"]) { opacity: 1; rotate: -2.5deg; }

.stamp {
  --paper: var(--cream);
  display: grid;
  grid-template-columns: 32px auto;
  align-content: center;
  column-gap: 7px;
  height: 54px;
  padding: 0 11px 0 9px;
  /* A sheet of holes, with all but the outermost papered over. */
  background:
    linear-gradient(var(--paper) 0 0) 4px 4px / calc(100% - 8px) calc(100% - 8px) no-repeat,
    radial-gradient(#0000 2px, var(--paper) 2.5px) -3.5px -3.5px / 7px 7px round;
  color: var(--ink);
  line-height: 1.15;
  text-align: left;
}
.delivered { --paper: #bff0d6; }
.express { --paper: var(--sunlight); }

.stamp svg { grid-row: span 2; width: 32px; height: 36px; background: #1f2a5a; }
b { align-self: end; font: 700 15px var(--font-heading); }
small { color: inherit; font-size: 11px; }
