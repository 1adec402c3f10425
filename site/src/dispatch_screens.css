.desk { display: grid; grid-template-columns: 21rem minmax(0, 1fr); align-items: start; gap: 2.5rem }
.finder {
  position: sticky; top: 4.5rem; display: flex; flex-direction: column; gap: .75rem;
  max-height: calc(100dvh - var(--look-bars) - 4rem);
}
.finder input { width: 100%; height: 2.75rem; font-size: 1.05rem }
ul { margin: 0; padding: 0; list-style: none; overflow: auto }
.place {
  display: flex; align-items: center; justify-content: space-between; gap: .75rem; padding: .55rem .75rem;
  border-radius: var(--radius); color: inherit; text-decoration: none; outline-offset: -2px;
}
.place > :first-child { display: grid; overflow-wrap: anywhere }
.place small { color: var(--muted-foreground) }
.place .badge { flex: none }
.place:hover { background: var(--muted) }
.place[aria-current] { background: var(--alone-color) }
.place[aria-current] small { color: var(--alone-text) }

.sheet-pane { display: grid; grid-template-columns: minmax(0, 1fr); gap: 1rem }
.sheet-pane > :global(:not(dialog)) { max-width: none; margin: 0 }
.back { display: none }
.waiting {
  display: grid; place-content: center; justify-items: center; gap: .75rem; min-height: 24rem;
  border-radius: var(--radius); background: var(--muted);
}
.waiting :global(svg) { width: 3rem; height: 3rem; color: var(--primary-text) }

/* A narrow screen has the search or the sheet, and not both. */
@media (max-width: 56rem) {
  .desk { grid-template-columns: minmax(0, 1fr) }
  .has-sheet .finder, .desk:not(.has-sheet) .sheet-pane { display: none }
  .back { display: block }
}
