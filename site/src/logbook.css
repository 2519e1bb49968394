.logbook :global(:is(div, table, tr, th, td)) { background: none; }
.logbook :global(:is(th, td)) { min-width: 0; }
button { background: #2d3873; color: var(--cream); }

/* Up to this width, the data table draws cards, with each heading in its cell's padding. */
@media (width <= 48rem) {
  .logbook :global(td:first-child[data-label])::before { content: attr(data-label) " "; }
}

@media (48rem < width <= 1100px) {
  .logbook :global(table) { min-width: 0; font-size: 12px; }
  .logbook :global(:is(th, td)) { padding-inline: 2px; white-space: normal; }
  .logbook :global(:is(th, td):nth-child(2)) { padding-left: 16px; }
}
