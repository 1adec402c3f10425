hgroup, .person, .directions { overflow-wrap: anywhere }
.directions {
  display: grid; grid-template-columns: auto 1fr; align-items: center; gap: .75rem; padding: .75rem 1rem;
  border-radius: var(--radius); white-space: pre-line; background: var(--muted);
}

ol { display: grid; gap: .6rem; margin: 0; padding: 0; list-style: none; counter-reset: place }
ol > li {
  display: flex; flex-wrap: wrap; align-items: center; gap: .5rem 1rem; padding: 1rem; counter-increment: place;
  border: 1px solid var(--border); border-radius: var(--radius); background: var(--card);
}
ol > li::before {
  content: counter(place); display: grid; place-content: center; width: 2.25rem; height: 2.25rem;
  border-radius: 50%; font-size: 1.1rem; font-weight: 700; background: var(--muted);
}
ol > li:first-child { border-color: var(--primary); box-shadow: 0 0 0 1px var(--primary) }
ol > li:first-child::before { color: var(--primary-foreground); background: var(--primary) }
.person { flex: 1 1 12rem; display: grid }
.person strong { font-size: 1.15rem }
.standing-in { font-weight: 600; color: var(--primary-text) }
.dial { font-size: 1.65rem; font-weight: 700; font-variant-numeric: tabular-nums; text-decoration: none }

.nobody {
  display: flex; align-items: center; gap: 1rem; padding: 1.75rem 1.5rem; border-radius: var(--radius);
  font-size: 1.4rem; color: white; background: var(--gap-color);
}
.relief { color: var(--muted-foreground) }
.nobody + .relief { font-size: 1.15rem; color: var(--foreground) }
.kept-by { padding-top: .75rem; border-top: 1px solid var(--border) }
