button { padding-inline: 8px; }

/* This is no taller than the buttons beside it, which only just fit in 1280 by 800. */
@media not (pointer: coarse) {
  .segmented { padding: 1px; }
  button { height: 24px; min-height: 0; padding-block: 0; }
}
