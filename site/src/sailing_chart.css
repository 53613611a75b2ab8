button { font-variant-numeric: tabular-nums; opacity: 1 }
button:enabled { color: var(--primary-text) }
button:enabled:hover { text-decoration: underline }
button.unset { color: var(--muted-foreground); font-style: italic }
