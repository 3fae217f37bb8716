#verdict { min-height: 2lh; color: var(--foreground) }
section > p { margin: 0 }
.row { --gap: 0.35rem }
