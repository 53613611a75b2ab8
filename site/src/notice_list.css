.notices { display: grid; gap: 0.75rem; margin: 0; padding: 0; list-style: none }
li { display: grid; grid-template-columns: 5.75rem 1fr; align-items: baseline; justify-items: start; margin: 0 }
li > div { display: grid; font-variant-numeric: tabular-nums; overflow-wrap: anywhere }
strong ~ span { color: var(--muted-foreground); font-size: 0.9em }

/* The badge already says that it's off, and a date is hard to read with a line through it. */
del { text-decoration: none }
small { color: var(--muted-foreground); font-size: 0.9em; font-style: italic }
.more { align-self: start; justify-self: start }

.joined > div { justify-self: stretch }
.dates { margin: 0 }
.dates::first-letter { text-transform: uppercase }
details { margin: 0.25rem 0 0; font-size: 0.9em }
.call-change { display: grid; margin-top: 0.4rem }
