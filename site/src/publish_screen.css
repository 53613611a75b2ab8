.news { align-self: start }
.news h3 { margin: 0 }
.decision .stats > div { padding-top: 0; border: 0 }
