.hint { margin-bottom: 1rem }
.nearest { border: 1px solid var(--border); background: var(--card); white-space: nowrap }
.nearest:hover { border-color: var(--primary) }
.nearest small { font-weight: 400; color: var(--muted-foreground) }
