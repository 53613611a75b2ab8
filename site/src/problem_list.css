.problems { padding: 0.85rem 1rem 0.25rem; border: 1px solid color-mix(in srgb, var(--destructive) 35%, transparent); border-radius: var(--radius); background: color-mix(in srgb, var(--destructive) 5%, var(--card)) }
h2 { display: flex; align-items: center; gap: 0.5rem; margin: 0; color: var(--destructive) }
li > div { flex-basis: 16rem }
strong { font-weight: 500 }
