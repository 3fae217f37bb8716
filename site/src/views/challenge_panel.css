#task { min-height: 2lh }
#task strong { color: var(--primary-text) }
#in-sight { margin-inline-end: auto }
.row { --gap: 0.35rem }
section > p { margin: 0 }
