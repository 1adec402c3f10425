@import "stet/look";

/* Night blue, so that red can be kept for the hours when nobody has the keys. */
@palette { color: #24508f; gray: cool }

:root {
  --several-color: light-dark(#2f5c9c, #5f8fd3);
  --several-text: light-dark(white, #08152b);
  --alone-color: light-dark(#c3d7f2, #274672);
  --alone-text: light-dark(#17345e, #dbe7f8);
  --gap-color: #cc3327;
  --away-tint: light-dark(#fdf0d2, #43340f);
  --away-text: light-dark(#6b4700, #f5d68a);
}

.with-aside { display: grid; grid-template-columns: minmax(0, 1fr) 19rem; gap: 2rem 2.5rem; padding-top: 1.25rem }
.with-aside > * > * { margin-block: 0 }
@media (max-width: 62rem) { .with-aside { grid-template-columns: minmax(0, 1fr) } }
.cards { display: grid; grid-template-columns: repeat(auto-fill, minmax(min(19rem, 100%), 1fr)); gap: 1.25rem; padding: 0 }
.pair { display: grid; grid-template-columns: repeat(auto-fit, minmax(10rem, 1fr)); gap: 1rem }
dialog.roomy { width: 46rem; max-width: calc(100vw - 1rem) }
label input[role=combobox] { width: 100% }
/* A label on a keyholder's row, for something that has dates */
.dated {
  display: inline-flex; align-items: center; gap: .4rem; padding: .1rem .25rem .1rem .55rem;
  border-radius: 1rem; font-size: .85rem; color: var(--alone-text); background: var(--alone-color);
}
.dated button { flex: none; display: grid; place-content: center; width: 1.5rem; height: 1.5rem; color: inherit }
.compact { max-width: 28rem }
.shell > header .brand svg { color: #f0b944; background: #16305a }
.center-clock {
  display: inline-flex; align-items: center; gap: .4rem; margin-inline-end: 1rem;
  font-weight: 600; font-variant-numeric: tabular-nums; white-space: nowrap;
}
@media (max-width: 62rem) { .center-clock, .own-name { display: none } }
@media (max-width: 48rem) { .stats dt + dd { font-size: 1.25rem } }

/* What a visitor sees */
.lobby { display: grid; grid-template-columns: 1fr 1fr; min-height: 100dvh }
.lobby > aside {
  display: grid; align-content: center; gap: 1.25rem; padding: clamp(1.5rem, 7vw, 7rem);
  color: #dbe5f5; background: linear-gradient(160deg, #0b1830, #1d3f73);
}
.lobby > aside svg { width: 3.5rem; height: 3.5rem; color: #f0b944 }
.lobby > aside strong { font-size: clamp(1.75rem, 4vw, 3.25rem); line-height: 1.1; color: white }
.lobby > aside p { max-width: 28rem; font-size: 1.1rem }
.lobby > main { width: min(100%, 27rem); padding: 1.5rem; place-self: center }
@media (max-width: 48rem) {
  .lobby { grid-template-columns: 1fr; align-content: start }
}

.sign-in { width: 100%; max-width: 24rem; margin-inline: auto }
.signed-out { visibility: hidden }
.sign-in-again { width: 26rem; border: 0; background: none; box-shadow: none }
.sign-in-again[open] { display: grid; gap: 1rem }
.sign-in-again > .row { order: -1 }
.sign-in-again::backdrop { background: var(--background) }
