.queue-choice { padding-block: 0.85rem }

/* The names are long, and a tile mustn't move under her finger when the last one goes. */
.queue-choice :global(fieldset .tiles) { grid-template-columns: 1fr 1fr; grid-auto-rows: minmax(2.75rem, auto) }
