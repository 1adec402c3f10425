.absence { color: var(--away-text); background: var(--away-tint) }
