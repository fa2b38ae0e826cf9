@import "stet/look";

@palette { color: #9b2c2c; gray: warm }

:root {
  --font-heading: "Iowan Old Style", "Palatino Linotype", Palatino, Georgia, serif;
  --paper: light-dark(#f6ead2, #3a3020);
}

/* A butcher's striped awning. */
.awning {
  height: 3.5rem;
  background: repeating-linear-gradient(90deg, #9b2c2c 0 3rem, #f6ead2 3rem 6rem);
  mask:
    linear-gradient(#000 0 0) top / 100% 2rem no-repeat,
    radial-gradient(circle at top, #000 1.48rem, #0000 1.52rem) left bottom / 3rem 1.55rem repeat-x;
}

.brand { min-width: 0; font-family: var(--font-heading); font-size: 1.15rem }
.brand span, .user-name { overflow: hidden; text-overflow: ellipsis; white-space: nowrap }
.user-name { max-width: 10rem }

/* On a tablet, the butcher's five links need the room. */
@media (width < 64rem) {
  .user-name { display: none }
}

@media (48rem <= width < 58rem) {
  header:has(nav) .brand span { display: none }
}

/* On a phone, these totals take one short row, which leaves the screen to the list below them. */
@media (width < 48rem) {
  .stats.brief { display: flex; flex-wrap: wrap; justify-content: space-between; gap: 0.25rem 0.5rem }
  .stats.brief > div { gap: 0; padding: 0; border: 0 }
  .stats.brief dt { font-size: 0.75rem }
  .stats.brief dd { font-size: 1.15rem }
}

form > p { margin-block: 0 }
.short-form { max-width: 38rem }
.pair { display: grid; grid-template-columns: repeat(auto-fit, minmax(8.5rem, 1fr)); gap: 1rem; align-items: start }

.sign-in { width: 100%; max-width: 24rem; margin-inline: auto }
.signed-out { visibility: hidden }
.sign-in-again { width: 26rem; border: 0; background: none; box-shadow: none }
.sign-in-again[open] { display: grid; gap: 1rem }
.sign-in-again > .row { order: -1 }
.sign-in-again::backdrop { background: var(--background) }
fieldset[name=code] { display: contents }

/* A bird's tag, wherever a butcher sees one. */
.tag {
  padding: 0.1rem 0.5rem 0.1rem 0.85rem;
  font: 600 0.95em ui-monospace, monospace;
  white-space: nowrap;
  background: var(--paper);
  clip-path: polygon(0.5rem 0, 100% 0, 100% 100%, 0.5rem 100%, 0 50%);
}

.one-line { white-space: nowrap }
.two-lines { display: inline-grid; overflow-wrap: anywhere }
.two-lines small { font-weight: 400; color: var(--muted-foreground) }
.two-lines .badge { justify-self: start }
.row-buttons { display: inline-flex; gap: 0.35rem; align-items: center }
