.order { display: flex; flex-wrap: wrap; gap: 1.5rem 2rem; align-items: center; justify-content: center }
.order > .stack { flex: 1 1 18rem; min-width: 0; overflow-wrap: anywhere }
h2 { font-size: 1.4rem }
dt { font-size: 0.85rem; color: var(--muted-foreground) }
dd { margin: 0; font-weight: 600 }
