.welcome {
  display: grid;
  grid-template-columns: repeat(auto-fit, minmax(min(20rem, 100%), 1fr));
  gap: 2rem 4rem;
  align-items: center;
  max-width: 62rem;
  margin-inline: auto;
  padding: clamp(1.5rem, 8vw, 6rem) 1.25rem;
}

h1 { font-size: clamp(2rem, 5vw, 2.75rem); line-height: 1.1; color: var(--primary-text) }
.lead { font-size: 1.2rem }
ol { display: grid; gap: 0.4rem; color: var(--muted-foreground) }

.facts { padding: 1.25rem; border-radius: var(--radius); background: var(--paper) }
dt { font-size: 0.85rem }
dd { margin: 0; font: 600 1.15rem var(--font-heading) }
.directions { white-space: pre-line; overflow-wrap: anywhere }
