.two-lines { display: grid; justify-items: start; gap: .15rem; padding-block: .25rem }
.strip { width: clamp(10rem, 24vw, 20rem); height: .9rem; border-radius: 3px; background: var(--alone-color) }
.strip rect { fill: var(--gap-color); stroke: var(--gap-color); vector-effect: non-scaling-stroke }
