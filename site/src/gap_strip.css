/* This is above the link that covers its row, so that the pointer reaches its tooltips. */
.gap-strip { position: relative; z-index: 1; display: flex; flex-wrap: wrap; gap: 3px; width: max-content; max-width: 100% }

.gauge { display: grid; gap: 2px; width: 2.9rem; font-size: 0.78rem; line-height: 1.2; text-align: center }
small { font-size: 0.7rem; color: var(--muted-foreground) }
.track { display: flex; height: 0.55rem; overflow: hidden; border-radius: 3px; background: var(--accent) }
.track > span { background: var(--success-mark) }
.lack { font-weight: 600; color: var(--success) }
.short .track > span { background: var(--warning-mark) }
.short .lack { color: var(--warning) }
