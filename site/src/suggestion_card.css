.suggestion { display: grid; gap: 0.25rem; padding-bottom: 0.5rem; border-color: var(--ring) }
h3 { display: flex; align-items: center; gap: 0.5rem; margin: 0; font-size: 1.05rem }
h3 :global(svg) { flex: none; color: var(--primary-text) }
