.week-picker { display: flex; align-items: center; gap: 0.25rem }
.weeks { display: flex; flex: 1; gap: 2px; overflow-x: auto; padding: 2px }
.weeks a { position: relative; flex: 1 0 2rem; padding-block: 0.45rem 0.6rem; border-radius: 0.375rem; color: var(--muted-foreground); font-size: 0.8rem; font-variant-numeric: tabular-nums; text-align: center; text-decoration: none }
.weeks a:hover { background: var(--muted) }
.weeks a[aria-current] { background: var(--primary); color: var(--primary-foreground); font-weight: 600 }
.weeks a.changed::after { content: ""; position: absolute; inset: auto calc(50% - 2.5px) 3px; height: 5px; border-radius: 50%; background: currentColor }
.weeks a.flagged { box-shadow: inset 0 0 0 2px var(--destructive) }
.days { display: grid; margin-inline: 0; padding: 0; border: 1px solid var(--border); border-radius: var(--radius); background: var(--card); list-style: none; overflow: hidden }
.legend { max-width: none; gap: 0.25rem 1.25rem; font-size: 0.85rem }
.legend span::before { content: ""; display: inline-block; width: 0.9em; height: 0.9em; margin-inline-end: 0.4em; border: 1.5px solid var(--primary-text); border-radius: 3px; vertical-align: -0.1em; box-sizing: border-box }
.legend .is-published::before { background: var(--water) }
.legend .is-draft::before { border-style: dashed }
.legend .is-late::before { border-color: var(--destructive) }
