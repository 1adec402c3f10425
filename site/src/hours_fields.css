.hours { display: grid; gap: .6rem }
.line {
  display: flex; flex-wrap: wrap; align-items: center; gap: .4rem .75rem; padding: .6rem .75rem;
  border-radius: var(--radius); background: var(--muted);
}
.line > button { margin-inline-start: auto }
.reading { flex-basis: 100% }
.times { display: flex; align-items: center; gap: .4rem }
.times input { width: auto }

/* Each day is a checkbox that's drawn as a key to press. */
.days { display: flex; flex-wrap: wrap; gap: 3px }
.days label {
  position: relative; display: flex; align-items: center; justify-content: center; width: 2.45rem; height: 2.2rem;
  border: 1px solid var(--input); border-radius: 6px; font-size: .8rem; background: var(--background);
}
.days input { position: absolute; inset: 0; width: 100%; height: 100%; margin: 0; opacity: 0; cursor: pointer }
.days label:has(:checked) { border-color: var(--primary); color: var(--primary-foreground); background: var(--primary) }
.days label:has(:focus-visible) { outline: 2px solid var(--ring); outline-offset: 1px }
