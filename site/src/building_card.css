.card { position: relative; display: grid; align-content: start; gap: .9rem; overflow-wrap: anywhere }
.card:hover { border-color: var(--primary) }
.card h2, .card small { margin: 0 }
h2 a { color: inherit; text-decoration: none }
h2 a::after { content: ""; position: absolute; inset: 0 }
.verdict { display: grid }

.weeks { display: grid; grid-template-columns: repeat(14, 1fr); gap: 3px; font-size: .7rem; text-align: center; color: var(--muted-foreground) }
svg { display: block; width: 100%; height: 5.5rem; margin-bottom: .2rem; border-radius: 3px; background: var(--alone-color) }
.past { fill: var(--muted) }
.gap { fill: var(--gap-color); stroke: var(--gap-color); vector-effect: non-scaling-stroke }
