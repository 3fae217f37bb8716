#verdict { color: var(--foreground) }
section > p { margin: 0 }
