@import "stet/look";

@palette { color: #0b6584; gray: cool }

:root {
  --font-size: 15px;
  --font-heading: "Iowan Old Style", Charter, Georgia, serif;
  --deep-water: linear-gradient(165deg, #0b6584, #062f45);
  --hatching: repeating-linear-gradient(135deg, var(--warning-soft) 0 5px, transparent 5px 10px);
}

/* Entered text may have no spaces, so it breaks anywhere, but buttons and figures stay whole.
   A table's cell also needs the class "wrap" if it holds any. */
body { overflow-wrap: anywhere }
.brand, button, .button, .badge, dd, .gauge, .outcome, .chances span { overflow-wrap: normal }
td .name { min-width: 6.5rem }
.own-name { max-width: 12rem; overflow: hidden; white-space: nowrap; text-overflow: ellipsis }
@media (max-width: 66rem) { .own-name { display: none } }

.brand { font-family: var(--font-heading); font-size: 1.15rem }
.short-form { max-width: 26rem }

td .person { padding-block: 0.15rem }
.person { display: inline-flex; align-items: center; gap: 0.5rem; color: inherit; text-decoration: none }

.two-lines { display: grid; justify-items: start; line-height: 1.35 }
.two-lines.figures { justify-items: end }
.two-lines > a { font-weight: 600 }
.two-lines > small:not(.danger) { color: var(--muted-foreground) }
.with-button { display: flex; align-items: center; justify-content: space-between; gap: 0.5rem }
.parts { display: flex; flex-wrap: wrap; gap: 0.3rem }
.summary { max-width: 46rem; white-space: pre-line }

.standing { display: flex; flex-wrap: wrap; align-items: center; justify-content: space-between; gap: 0.75rem 1.5rem }
.standing p { margin: 0 }
.standing > div:first-child { display: flex; flex-wrap: wrap; align-items: center; gap: 0.5rem 0.75rem }

.callout { display: flex; flex-wrap: wrap; align-items: center; gap: 0.75rem; padding: 0.9rem 1.25rem; border-radius: var(--radius); background: var(--deep-water); color: white }
.callout > p { flex: 1 1 14rem; max-width: none; margin: 0 }

/* On a phone, all that's above the list is drawn small, so that its first applicant is in view. */
@media (max-width: 40rem) {
  main:has(.board) { padding-top: 0.75rem }
  main:has(.board) > * { margin-block: 0 0.6rem }
  main:has(.board) > header { gap: 0.5rem }
  main:has(.board) > .stack { --gap: 0.25rem; padding-top: 0 }
  main:has(.board) > .awaiting { padding-block: 0.4rem }
  main:has(.board) > .stats { grid-template-columns: repeat(4, auto); gap: 0.6rem }
  main:has(.board) > .stats > div { gap: 0; padding-block: 0.4rem 0 }
  main:has(.board) > .stats :is(dt, dd + dd) { font-size: 0.8rem }
  main:has(.board) > .stats dt + dd { font-size: 1.25rem }
  .callout { flex-wrap: nowrap; padding: 0.5rem 0.75rem; font-size: 0.9rem; line-height: 1.35 }
  .callout > svg { display: none }
}

/* A suggestion's card, and a plan's */
.suggestion { display: grid; gap: 0.25rem; padding-bottom: 0.5rem; border-color: var(--ring) }
.suggestion h3 { display: flex; align-items: center; gap: 0.5rem; margin: 0; font-size: 1.05rem }
.suggestion h3 svg { flex: none; color: var(--primary-text) }
.suggestion > ul, .suggestion > footer { margin-bottom: 0 }
.suggestion > footer { margin-top: 0; padding-block: 0.75rem 0.5rem; border-top: 1px solid var(--border) }
.awaiting { display: flex; align-items: center; gap: 0.5rem; padding: 0.6rem 1rem; border-radius: var(--radius); background: var(--warning-soft); color: var(--warning); font-weight: 600; text-decoration: none }
.parties { gap: 0.25rem 1.25rem }
.parties .status { white-space: normal }

/* Each of an applicant's backers has a color. */
.backer-1 { --tint: var(--tint-1); --ink: var(--ink-1) }
.backer-2 { --tint: var(--tint-2); --ink: var(--ink-2) }
.backer-3 { --tint: var(--tint-3); --ink: var(--ink-3) }
.backer-4 { --tint: var(--tint-4); --ink: var(--ink-4) }
.backer-5 { --tint: var(--tint-5); --ink: var(--ink-5) }
.backer-6 { --tint: var(--tint-6); --ink: var(--ink-6) }
.swatch { flex: none; width: 0.8rem; height: 0.8rem; border-radius: 3px; background: var(--ink) }

/* Forms */
dialog.roomy { width: 47rem }
.long-form { max-width: 46rem }
.pair { display: grid; grid-template-columns: repeat(auto-fit, minmax(14rem, 1fr)); gap: 1rem }
.by-year { display: grid; grid-template-columns: repeat(auto-fill, minmax(7.5rem, 1fr)); gap: 0.75rem; align-items: start }
.hint { display: grid }
.effects p { margin: 0 0 0.25rem }
.by-year input { min-width: 0; font-variant-numeric: tabular-nums }

/* Signing in */
.doorway { display: grid; grid-template-columns: 1fr 1fr; min-height: 100dvh }
.doorway > aside { display: grid; align-content: center; gap: 1rem; padding: clamp(1.5rem, 6vw, 5rem); background: var(--deep-water); color: #d9eef5; font-size: 1.15rem }
.doorway > aside svg { width: 3rem; height: 3rem }
.doorway > aside .name { font: 600 clamp(2rem, 4vw, 3rem) / 1.1 var(--font-heading); color: white }
.doorway > aside p { max-width: 26rem; margin: 0 }
.doorway > main { width: min(100%, 27rem); margin: auto; padding: 1.5rem }

.signed-out { visibility: hidden }
.sign-in-again { width: 26rem; border: 0; background: none; box-shadow: none }
.sign-in-again[open] { display: grid; gap: 1rem }
.sign-in-again > .row { order: -1 }
.sign-in-again::backdrop { background: var(--background) }

@media (max-width: 48rem) {
  .doorway { grid-template: auto 1fr / 1fr }
}
