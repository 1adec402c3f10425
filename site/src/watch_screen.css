.two-lines { display: grid; justify-items: start; gap: .15rem; padding-block: .25rem }
.strip, .under-strip { width: clamp(10rem, 24vw, 20rem) }
.strip { height: .9rem; border-radius: 3px; background: var(--alone-color) }
.strip rect { fill: var(--gap-color); stroke: var(--gap-color); vector-effect: non-scaling-stroke }
.under-strip {
  display: flex; flex-wrap: wrap; align-items: center; justify-content: space-between; gap: .15rem .75rem;
  white-space: normal; overflow-wrap: anywhere;
}
