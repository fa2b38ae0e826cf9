.range-bar { display: inline-flex; gap: 0.75rem; align-items: center }
.words { min-width: 6.5rem }
.track { position: relative; width: clamp(6rem, 22vw, 20rem); height: 1px; background: var(--border) }
.track i { position: absolute; top: 0; border-radius: 1rem }
.band { min-width: 2px; height: 0.9rem; translate: 0 -50%; background: light-dark(#ecd3a0, #6b5630) }
.dot { width: 0.65rem; height: 0.65rem; translate: -50% -50%; border: 2px solid var(--primary-text); background: var(--primary-text) }
.dot.outside { background: var(--background) }

@media (width < 64rem) {
  .words { min-width: 0 }
  .track { display: none }
}
