/* A change of scene can move the focus along the strip, or move a chef or a row that has it, and the
   browser would scroll there. With this margin, it counts as being in view already. */
.changing-scene:focus-within, .changing-scene :global(:focus-within) { scroll-margin: 100000px; }

/* The browser would also scroll after the caption's words, as they take more lines or fewer, and after
   a row of the notebook, as it changes places. */
main :global(.caption p), main :global(.notebook tbody) { overflow-anchor: none; }
