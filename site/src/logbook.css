.logbook :global(:is(div, table, tr, th, td)) { background: none; }
.logbook :global(:is(th, td)) { min-width: 0; }
button { background: #2d3873; color: var(--cream); }

@media (min-width: 741px) and (max-width: 1100px) {
  .logbook :global(table) { min-width: 0; font-size: 12px; }
  .logbook :global(:is(th, td)) { padding-inline: 2px; }
  .logbook :global(:is(th, td):nth-child(2)) { padding-left: 16px; }
}
