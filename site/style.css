@import "stet/look";

/* The blue of a fjord, on the warm gray of a book's pages. */
@palette { color: #14587a; gray: warm }

:root {
  --font-heading: "Iowan Old Style", Charter, "Bitstream Charter", Georgia, serif;
  --font-size: 15px;
  --water: light-dark(#e4f0f6, #14303f);
}
.brand { font-family: var(--font-heading) }

.sign-in { width: 100%; max-width: 24rem; margin-inline: auto }
.signed-out { visibility: hidden }
.sign-in-again { width: 26rem; border: 0; background: none; box-shadow: none }
.sign-in-again[open] { display: grid; gap: 1rem }
.sign-in-again > .row { order: -1 }
.sign-in-again::backdrop { background: var(--background) }
fieldset[name=code] { display: contents }

/* Fields that sit side by side, as far as there's room. */
.fields { display: flex; flex-flow: row wrap; align-items: start; gap: 0.75rem; max-width: none }
.fields > div, .fields > label { flex: 1 1 8rem; min-width: 0 }
.fields > button { margin-top: 1.6rem }

.chart td button { font-variant-numeric: tabular-nums; opacity: 1 }
.chart td button:enabled { color: var(--primary-text) }
.chart td button:enabled:hover { text-decoration: underline }
.chart td button.unset { color: var(--muted-foreground); font-style: italic }

.cards { display: grid; grid-template-columns: repeat(auto-fill, minmax(min(20rem, 100%), 1fr)); gap: 1rem }

/* A round's stops, strung on a line like the harbors on a ferry's route map. */
.route { display: grid; margin: 0; padding: 0; list-style: none }
.route li { position: relative; display: grid; grid-template-columns: 4.75rem 1fr auto; margin: 0; padding-block: 0.35rem }
.route time { font-variant-numeric: tabular-nums }
.route li::before, .route li::after { content: ""; position: absolute; inset-inline-start: 3.65rem; translate: -50% }
.route li::before { inset-block: 0; border-inline-start: 2px solid var(--primary-text) }
.route li:first-child::before { top: 50% }
.route li:last-child::before { bottom: 50% }
.route li::after { top: calc(50% - 6px); width: 12px; height: 12px; border: 2px solid var(--primary-text); border-radius: 50%; background: var(--card); box-sizing: border-box }
.round .next-dates { margin-top: auto }
.stop > label:first-child { flex: 2 1 11rem }
.stop > div { flex-basis: 6rem }
.leg-hint { padding-inline-start: 0.75rem; border-inline-start: 2px dotted var(--border) }
main.narrow form { max-width: none }
.round { --gap: 0.75rem }
.round > * { margin-block: 0 }
.villages { display: grid; grid-template-columns: repeat(auto-fill, minmax(min(16rem, 100%), 1fr)); gap: 0.5rem }
.villages > li { gap: 0; padding: 0.5rem 0.5rem 0.5rem 0.9rem; border: 1px solid var(--border); border-radius: var(--radius); background: var(--card); flex-wrap: nowrap }
.fit { display: grid; gap: 0.25rem; align-content: start; min-height: 3rem }
.news { align-self: start }
.news h3 { margin: 0 }
.fit p { margin: 0 }
.list small { white-space: normal }
.decision .stats > div { padding-top: 0; border: 0 }
dialog:has(.fit) { width: 33rem }
.home-choice { --gap: 0.75rem; margin-top: 1rem }
.home-choice p { margin: 0 }
.handover p { margin: 0; overflow-wrap: anywhere }
