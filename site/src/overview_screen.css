.whereabouts { margin: 0.5rem 0 0; font-size: 1.15rem }
.villages-served { display: grid; grid-template-columns: repeat(auto-fill, minmax(min(15.5rem, 100%), 1fr)); gap: 0.75rem; margin-inline: 0; padding: 0; list-style: none }
li { display: grid; margin: 0 }
.card { display: grid; align-content: start; gap: 0.25rem; color: inherit; text-decoration: none }
.card:hover { border-color: var(--primary-text) }
.card > * { margin: 0 }
h2 { font-family: var(--font-heading); font-size: 1.35rem; overflow-wrap: anywhere }
