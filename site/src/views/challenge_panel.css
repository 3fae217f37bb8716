#task strong { color: var(--primary-text) }
#in-sight { margin-inline-end: auto }
/* In a narrow panel the count wraps, so that "One more tree" never takes the place of "Next challenge". */
#in-sight:has(~ #one-more) { flex: 1; line-height: 0.9 }
.row { --gap: 0.35rem }
