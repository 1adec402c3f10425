.absence { color: var(--away-text); background: var(--away-tint) }
.time-away { display: flex; flex-wrap: wrap; align-items: center; gap: .15rem .6rem }
.stand-in { font-size: .85rem; white-space: normal; text-align: start }
