.day { display: grid; grid-template-columns: 5.5rem 1fr auto; align-items: center; margin: 0; padding: 0.65rem 1rem }
.day + .day { border-top: 1px solid var(--border) }
.day.today { box-shadow: inset 4px 0 var(--primary) }
.day.closed { background: repeating-linear-gradient(135deg, transparent 0 8px, var(--muted) 8px 16px) }
h2 { display: grid; margin: 0; font-size: 1.05rem; line-height: 1.25 }
h2 small { color: var(--muted-foreground); font: 400 0.8rem var(--font-sans) }
p { margin: 0 }

.voyage { display: flex; flex-wrap: wrap; align-items: center; row-gap: 0.6rem }
.hop { display: flex; align-items: center }
.move-day { margin-inline-start: 0.75rem }
.closure { display: flex; flex-basis: 100%; align-items: center; gap: 0.5rem; max-width: none; padding-block: 0.3rem; font-weight: 500 }

/* A leg is drawn as the dotted line that charts use for a ferry route. */
.leg { display: grid; grid-template-rows: 1fr 1fr; min-width: 6.25rem; color: var(--muted-foreground); font-size: 0.78rem; text-align: center }
.leg span { padding-inline: 0.5rem; border-bottom: 2px dotted currentColor }
.leg small { color: inherit; font-size: inherit }
.leg.late { color: var(--destructive); font-weight: 600 }

.call { display: grid; place-content: center start; gap: 0; min-width: 8.5rem; min-height: 3.6rem; padding: 0.4rem 0.75rem; border: 1.5px solid var(--primary-text); border-radius: 0.5rem; background: var(--water); line-height: 1.3; text-align: start; box-sizing: border-box }
.call:disabled { opacity: 1; cursor: default }
.call:enabled:hover { box-shadow: 0 0 0 3px var(--water) }
.call time { font-size: 0.875rem; font-variant-numeric: tabular-nums }
.call small { color: var(--primary-text); font-size: 0.75rem }
.call:not(.begun, .gone) { color: var(--foreground) }
.call.unpublished { border-style: dashed; background: var(--card) }
.call.late, .closed .call:not(.gone, .begun) { border-color: var(--destructive) }
.call.begun, .call.gone { border-color: var(--border); background: var(--muted); color: var(--muted-foreground) }
.call.gone { margin-inline-end: 0.6rem; background: var(--card) }
.call.gone :is(strong, time) { font-weight: 400; text-decoration: line-through }
.hop:has(+ .gone) { margin-inline-end: 1.5rem }

@media (max-width: 40rem) {
  .day { grid-template-columns: 4rem 1fr; align-items: start }
  .move-day { grid-column: 2; margin: 0.5rem 0 0 }
  .voyage, .hop { display: grid; gap: 0; width: 100% }
  .voyage > .muted { line-height: 2.3 }
  .leg { display: flex; gap: 0.5rem; margin-inline-start: 1.25rem; padding: 0.35rem 0.75rem; border-inline-start: 2px dotted currentColor }
  .leg span { padding: 0; border: 0 }
  .leg small::before { content: "· " }
  .call.gone { margin: 0.5rem 0 0 }
}
