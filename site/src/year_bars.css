.year-bars { display: grid; gap: 0.6rem; margin: 1rem 0 0; padding: 0; list-style: none }
li { display: grid; grid-template-columns: 6.5rem 1fr 8rem; align-items: center; gap: 0.25rem 1rem; margin: 0 }
.year, .outcome { display: grid; line-height: 1.3; font-variant-numeric: tabular-nums }
.outcome { justify-items: end }
.outcome b { display: flex; align-items: center; gap: 0.25rem }
b { font-weight: 600 }
small { color: var(--muted-foreground); white-space: nowrap }

.bar { position: relative; display: flex; height: 2.4rem; min-width: 0 }
.bar > span { flex: none; border-radius: 5px }

/* A name is hidden from a piece that's too narrow for it, which still has its tooltip. */
.piece { container-type: inline-size; display: grid; align-items: center; overflow: hidden; background: var(--tint); color: var(--ink); box-shadow: inset 0 0 0 1px var(--background), inset 0 -4px 0 var(--ink) }
.piece > span { padding: 0 0.6rem 2px; overflow: hidden; font-size: 0.85rem; font-weight: 500; white-space: nowrap; text-overflow: ellipsis }
@container (max-width: 3.5rem) { .piece > span { display: none } }

.hole { outline: 1.5px dashed var(--warning-mark); outline-offset: -2px; background: var(--hatching) }
.bar > .overflow { position: absolute; inset-block: -3px; border-left: 2px solid var(--foreground); border-radius: 0; background: color-mix(in srgb, var(--background) 55%, transparent); pointer-events: none }

@media (max-width: 40rem) {
  li { grid-template-columns: 1fr auto }
  .year, .outcome { display: flex; align-items: center; gap: 0.5rem }
  .bar { grid-area: 2 / 1 / auto / -1; height: 2rem }
}
