.day-calls { margin: 0; padding: 0; list-style: none }
.day-calls li { margin: 0 }
time { font-variant-numeric: tabular-nums; white-space: nowrap }
.day-back { display: grid; gap: 0.5rem }
.day-back button { justify-self: end }
