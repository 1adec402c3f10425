.gaps { display: grid; align-content: start; gap: .9rem }
.gaps button { justify-self: start }
li button { font-size: .85rem }
ul { display: grid; gap: .7rem; margin: 0; padding: 0; list-style: none }
li { display: grid; padding-inline-start: .75rem; border-inline-start: 3px solid var(--gap-color) }
strong { font-weight: 600; font-variant-numeric: tabular-nums }
