.stand-in { position: fixed; z-index: 1; }

/* A button that shrank as it was pressed would take its fixed part along. */
:global(button):has(.stand-in) { scale: none; }
