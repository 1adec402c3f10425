.chart { display: grid; align-content: start; gap: .75rem; --date-width: 5.75rem }
.legend { display: flex; gap: 1rem; font-size: .8rem; color: var(--muted-foreground) }
.legend span { display: flex; align-items: center; gap: .35rem }
.legend i { width: 1.1rem; height: .8rem; border-radius: 3px }

.days { display: grid; gap: 3px; font-variant-numeric: tabular-nums; print-color-adjust: exact }
.axis {
  display: flex; justify-content: space-between; margin-inline-start: var(--date-width);
  font-size: .72rem; color: var(--muted-foreground);
}
.axis span { display: flex; justify-content: center; width: 0 }
.day { display: grid; grid-template-columns: var(--date-width) 1fr; align-items: center }
.day + .monday { margin-top: .55rem }
.date { font-size: .8rem; color: var(--muted-foreground) }
.today { font-weight: 700; color: var(--foreground) }

.track { position: relative; height: 1.6rem; border-radius: 4px; background: var(--muted) }
.bar {
  position: absolute; inset-block: 0; display: flex; align-items: center; container-type: inline-size;
  border-radius: 3px; font-size: .72rem; box-shadow: inset -1px 0 var(--background);
}
.bar:focus-visible { z-index: 3; outline: 2px solid var(--foreground) }
.chart:not(:has(.bar:focus-visible)) .keys { display: none }
.bar span { padding-inline: .4rem; overflow: hidden; text-overflow: ellipsis; white-space: nowrap }
.past { position: absolute; inset-block: -2px; z-index: 2; border-right: 2px solid var(--foreground); pointer-events: none }

.several { color: var(--several-text); background: var(--several-color) }
.alone { color: var(--alone-text); background: var(--alone-color) }

/* A gap is striped, so that it doesn't depend on color, and even one minute is wide enough to see. */
.gap {
  z-index: 1; min-width: 4px; font-weight: 600; color: white;
  background: repeating-linear-gradient(135deg, transparent 0 5px, #0002 5px 10px) var(--gap-color);
}

@container (width < 2.5rem) { .bar span { visibility: hidden } }
@container (width < 5.2rem) { .gap span { visibility: hidden } }
@media (max-width: 48rem) { .chart { --date-width: 5rem } }
