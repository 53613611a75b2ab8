.back, .quay { display: flex; align-items: center; gap: 0.35rem }
.back { width: fit-content; color: inherit; text-decoration: none }
.back:hover { text-decoration: underline }
.next-visit { display: grid; gap: 0.15rem; margin-top: 0.75rem }
.next-visit p, h2 { margin: 0 }
.when { font-size: clamp(1.25rem, 3.5vw, 1.7rem); font-weight: 600; line-height: 1.25 }
.when time { white-space: nowrap }
.columns { --gap: 2.5rem; align-items: start }
section.stack { --gap: 0.9rem }
section.stack > :where(h2, p, ul) { margin-block: 0 }
