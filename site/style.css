@import "stet/look";

/* The blue of a fjord, on the warm gray of a book's pages. */
@palette { color: #14587a; gray: warm }

:root {
  --font-heading: "Iowan Old Style", Charter, "Bitstream Charter", Georgia, serif;
  --font-size: 15px;
  --water: light-dark(#e4f0f6, #14303f);
}
.brand { font-family: var(--font-heading) }

.sign-in { width: 100%; max-width: 24rem; margin-inline: auto }
.signed-out { visibility: hidden }
.sign-in-again { width: 26rem; border: 0; background: none; box-shadow: none }
.sign-in-again[open] { display: grid; gap: 1rem }
.sign-in-again > .row { order: -1 }
.sign-in-again::backdrop { background: var(--background) }
fieldset[name=code] { display: contents }

main.narrow form { max-width: none }
.list small { white-space: normal }

/* The look keeps a status on one line, but ours are sentences. */
.status { align-items: baseline; white-space: normal }
.cards { display: grid; grid-template-columns: repeat(auto-fill, minmax(min(20rem, 100%), 1fr)); gap: 1rem }

/* Fields that sit side by side, as far as there's room. A button lines up with their boxes. */
.fields { display: flex; flex-flow: row wrap; align-items: start; gap: 0.75rem; max-width: none }
.fields > div, .fields > label { flex: 1 1 8rem; min-width: 0 }
.fields > button { margin-top: 1.72rem }

/* A round's stops, in the editor. */
.stop > label { flex: 2 1 11rem }
.stop > div { flex-basis: 6rem }
.leg-hint { padding-inline-start: 0.75rem; border-inline-start: 2px dotted var(--border) }

/* Whether a new time fits between its neighbors. It keeps its height, so that the form doesn't jump. */
.fit { display: grid; gap: 0.25rem; align-content: start; min-height: 3rem }
.fit p { margin: 0 }
dialog:has(.fit) { width: 33rem }

/* A day's refusal names a village, however long that is. */
dialog:has(.day-calls) { overflow-wrap: anywhere }

@media (max-width: 40rem) {
  .stop > label, form.fields > div { flex-basis: 100% }
  form.fields > button { margin-top: 0 }
}
