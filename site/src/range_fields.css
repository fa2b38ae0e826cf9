.estimate { display: grid; max-width: none; padding: 0.75rem 1rem; border-radius: var(--radius); background: var(--paper) }
