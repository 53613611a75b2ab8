.round .next-dates { margin-top: auto }
.round { --gap: 0.75rem }
.round > * { margin-block: 0 }

/* A round's stops, strung on a line like the harbors on a ferry's route map. */
.route { display: grid; margin: 0; padding: 0; list-style: none }
.route li { position: relative; display: grid; grid-template-columns: 4.75rem 1fr auto; margin: 0; padding-block: 0.35rem }
.route time { font-variant-numeric: tabular-nums }
.route li::before, .route li::after { content: ""; position: absolute; inset-inline-start: 3.65rem; translate: -50% }
.route li::before { inset-block: 0; border-inline-start: 2px solid var(--primary-text) }
.route li:first-child::before { top: 50% }
.route li:last-child::before { bottom: 50% }
.route li::after { top: calc(50% - 6px); width: 12px; height: 12px; border: 2px solid var(--primary-text); border-radius: 50%; background: var(--card); box-sizing: border-box }

.changes { border-top: 1px solid var(--border) }
.changes li { flex-wrap: wrap; row-gap: 0.4rem }
.changes li > div { flex-basis: 100%; overflow-wrap: anywhere }
.reason { font-style: italic }
