.years { display: grid; grid-template-columns: repeat(auto-fill, minmax(10.5rem, 1fr)); gap: 0.75rem }
@media (min-width: 60rem) { .years { grid-template-columns: repeat(auto-fill, minmax(13rem, 1fr)) } }

.year-card { display: grid; gap: 0.5rem; padding: 1rem; font-variant-numeric: tabular-nums }
.year-card h2 { margin: 0; font-size: 0.9rem; color: var(--muted-foreground) }
.free { margin: 0 }
.free b { font-size: 1.4rem; font-weight: 600 }

.split-bar { display: flex; height: 0.6rem; overflow: hidden; border-radius: 3px; background: var(--accent) }
.locked { background: var(--primary-text) }
.open { background: var(--warning-mark) }
.key { width: 0.6rem; height: 0.6rem; border-radius: 2px }

dl { display: grid; grid-template-columns: auto auto; gap: 0.1rem 0.5rem; margin: 0; font-size: 0.85rem }
dt { display: flex; align-items: center; gap: 0.35rem; color: var(--muted-foreground); white-space: nowrap }
dd { margin: 0; text-align: end }
