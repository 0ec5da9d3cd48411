.gap-strip { display: grid; grid-auto-flow: column; grid-auto-columns: 2.9rem; gap: 3px }
@media (max-width: 79rem) { .gap-strip { grid-auto-flow: row; grid-template-columns: repeat(5, 2.6rem) } }

.gauge { display: grid; gap: 2px; font-size: 0.78rem; line-height: 1.2; text-align: center }
small { font-size: 0.7rem; color: var(--muted-foreground) }
.track { display: flex; height: 0.55rem; overflow: hidden; border-radius: 3px; background: var(--accent) }
.track > span { background: var(--success-mark) }
.lack { font-weight: 600; color: var(--success) }
.short .track > span { background: var(--warning-mark) }
.short .lack { color: var(--warning) }
