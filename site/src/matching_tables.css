.hint { margin-bottom: 1rem }
.nearest { border: 1px solid var(--border); background: var(--card); white-space: nowrap }
.nearest:hover { border-color: var(--primary) }
.nearest small { font-weight: 400; color: var(--muted-foreground) }
.extra-room { display: flex; flex-wrap: wrap; gap: 0 0.4rem; align-items: baseline; margin-top: 0.25rem }
