.news { align-self: start }
.news h3 { margin: 0 }
.decision .stats > div { padding-top: 0; border: 0 }
.other-edits { overflow-wrap: anywhere }
.other-edits details { margin: 0.25rem 0 0.5rem; font-size: 0.9em; font-variant-numeric: tabular-nums }
