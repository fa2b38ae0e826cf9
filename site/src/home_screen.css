.home { display: grid; gap: 1.5rem 2rem; align-items: start }

@media (width >= 56rem) {
  .home { grid-template-columns: minmax(0, 1fr) 19rem }
}
