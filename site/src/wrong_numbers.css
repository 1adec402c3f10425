.wrong-number {
  display: flex; flex-wrap: wrap; align-items: center; gap: .5rem 1rem; padding: .8rem 1rem;
  border-radius: var(--radius); color: light-dark(#7d1a12, #ffd2cd); background: light-dark(#fde7e4, #4a1713);
}
.wrong-number > div { flex: 1 1 14rem; display: grid; overflow-wrap: anywhere }
.wrong-number small { color: inherit }
.wrong-number button { color: white; background: var(--gap-color) }
