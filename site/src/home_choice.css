.home-choice { --gap: 0.75rem; margin-top: 1rem }
.home-choice p { margin: 0 }
