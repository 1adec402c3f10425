.absence {
  display: inline-flex; align-items: center; gap: .4rem; padding: .1rem .25rem .1rem .55rem;
  border-radius: 1rem; font-size: .85rem; color: var(--away-text); background: var(--away-tint);
}
.absence button { display: grid; place-content: center; width: 1.5rem; height: 1.5rem; color: inherit }
