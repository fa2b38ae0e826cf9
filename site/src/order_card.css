.order { display: flex; flex-wrap: wrap-reverse; gap: 1.5rem 2rem; align-items: center; justify-content: center }
.order > .stack { flex: 1 1 18rem; min-width: 0; overflow-wrap: anywhere }
h2 { font: 600 1.4rem var(--font-heading) }
dt { font-size: 0.85rem; color: var(--muted-foreground) }
dd { margin: 0; font-weight: 600 }
.question { --gap: 0.75rem; padding: 1rem 1.25rem; background: var(--paper); border-radius: var(--radius) }
.question button { border: 1px solid var(--primary); background: var(--card) }

/* A paper tag, with clipped corners and a hole for its string. */
.ticket {
  display: grid;
  gap: 0.25rem;
  min-width: 13rem;
  padding: 1rem 1.25rem 1.25rem;
  text-align: center;
  background: var(--paper);
  border-radius: var(--radius);
  clip-path: polygon(2.5rem 0, calc(100% - 2.5rem) 0, 100% 2.5rem, 100% 100%, 0 100%, 0 2.5rem);
}

.ticket::before {
  content: "";
  width: 1.4rem;
  height: 1.4rem;
  margin: 0 auto 0.5rem;
  border: 4px solid var(--primary);
  border-radius: 50%;
  background: var(--card);
}

.ticket-tag { font: 700 2.25rem/1.1 ui-monospace, monospace; color: var(--primary-text) }
.ticket-price { margin-top: 0.5rem; padding-top: 0.6rem; border-top: 1px dashed; font: 700 1.75rem var(--font-heading) }
