@import "stet/look";

/* The blue of a fjord, on the warm gray of a book's pages. */
@palette { color: #14587a; gray: warm }

:root { --font-heading: "Iowan Old Style", Charter, "Bitstream Charter", Georgia, serif }
.brand { font-family: var(--font-heading) }

.sign-in { width: 100%; max-width: 24rem; margin-inline: auto }
.signed-out { visibility: hidden }
.sign-in-again { width: 26rem; border: 0; background: none; box-shadow: none }
.sign-in-again[open] { display: grid; gap: 1rem }
.sign-in-again > .row { order: -1 }
.sign-in-again::backdrop { background: var(--background) }
fieldset[name=code] { display: contents }

/* Fields that sit side by side, as far as there's room. */
.fields { display: flex; flex-flow: row wrap; align-items: start; gap: 0.75rem; max-width: none }
.fields > div, .fields > label { flex: 1 1 8rem; min-width: 0 }
.fields > button { margin-top: 1.6rem }

.chart td button { font-variant-numeric: tabular-nums; opacity: 1 }
.chart td button:enabled { color: var(--primary-text) }
.chart td button:enabled:hover { text-decoration: underline }
.chart td button.unset { color: var(--muted-foreground); font-style: italic }
