.new-bird { display: grid; grid-template-columns: 1fr 1fr auto; gap: 0.75rem; align-items: start }

/* The button lines up with the fields, and stays there if a message appears under one. */
.new-bird > button { margin-top: calc(1lh + 1.5 * var(--spacing)) }
.new-bird > button ~ :global(*) { grid-column: 1 / -1 }

textarea { min-height: 10rem; max-height: 40vh; font-family: ui-monospace, monospace }
