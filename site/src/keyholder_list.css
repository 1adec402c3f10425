.keyholders { counter-reset: place }
.keyholder {
  flex: 1; display: grid; grid-template-columns: 1.75rem minmax(0, 1fr) minmax(0, 1.3fr) auto;
  align-items: center; gap: .5rem 1rem; padding-block: .35rem; counter-increment: place;
}
.keyholder::before {
  content: counter(place); display: grid; place-content: center; width: 1.75rem; height: 1.75rem;
  border-radius: 50%; font-weight: 600; background: var(--muted);
}
.who, .when { display: grid; justify-items: start; gap: .15rem; overflow-wrap: anywhere }
.duty { padding-block: .2rem; padding-inline-end: .65rem }
.status { font-size: .85rem }
.phone, .shift { font-variant-numeric: tabular-nums }

@media (max-width: 62rem) {
  .keyholder { grid-template-columns: 1.75rem minmax(0, 1fr); align-items: start }
  .when, .buttons { grid-column: 2 }
}
