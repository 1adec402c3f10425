.list-check { padding: .6rem 1rem; border-radius: var(--radius); background: var(--muted) }
.due { color: var(--away-text); background: var(--away-tint) }
button { background: var(--card) }
