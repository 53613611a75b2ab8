.villages { display: grid; grid-template-columns: repeat(auto-fill, minmax(min(16rem, 100%), 1fr)); gap: 0.5rem }
.villages > :global(li) { gap: 0; padding: 0.5rem 0.5rem 0.5rem 0.9rem; border: 1px solid var(--border); border-radius: var(--radius); background: var(--card); flex-wrap: nowrap }
