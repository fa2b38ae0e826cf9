figure { margin: 1.75rem 0; min-width: 0 }
ul, ol { margin-block: 0; padding: 0; list-style: none }

.legend i { display: inline-block; width: 0.7rem; height: 0.7rem; margin-inline-end: 0.35rem; border-radius: 2px }

.bars { display: flex; max-width: 100% }
.bars li { display: flex; flex: 1; min-width: 0; flex-direction: column-reverse; gap: 1px; max-width: 5rem; margin: 0; text-align: center }
.bars i { margin-inline: 12%; border-radius: 2px }
.pound { margin-top: 2px; padding-top: 2px; border-top: 1px solid var(--border); font-size: 0.8rem }
.count { color: var(--muted-foreground) }

.collected { background: #a8a29e }
.confirmed { background: #4d8b5f }
.proposed { background: #e0a83c }
.spare { background: #b04a45 }

@media (width < 40rem) {
  .bars li:nth-child(even) .pound { color: transparent }
}
