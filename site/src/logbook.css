.logbook :global(:is(div, table, tr, th, td)) { background: none; }
.logbook :global(:is(th, td)) { min-width: 0; }
button { background: #2d3873; color: var(--cream); }

/* Up to 48rem, the data table draws cards, with each heading in its cell's padding. That limit is
   the table's own, so both rules here have to keep to it. */
@media (width <= 48rem) {
  .logbook :global(td:first-child[data-label])::before { content: attr(data-label) " "; }
}

/* Up to 1100 px, the columns are squeezed to fit. The logbook spans the page in every layout, so
   this needn't agree with app.css's 1100 px. */
@media (48rem < width <= 1100px) {
  .logbook :global(table) { min-width: 0; font-size: 12px; }
  .logbook :global(:is(th, td)) { padding-inline: 2px; white-space: normal; }
  .logbook :global(:is(th, td):nth-child(2)) { padding-left: 16px; }
}
