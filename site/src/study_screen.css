.banner { height: 6rem; border-radius: var(--radius) }
.about, .order { display: grid; gap: 1.25rem }
.about div > p:last-child { margin-bottom: 0 }
.order { gap: 0.6rem }
.summary { margin: 0; font-size: 1.07em; line-height: 1.6; white-space: pre-line }

.link-group { display: grid; grid-template-columns: auto 1fr; gap: 0.6rem; padding: 0.9rem 1rem; border-radius: var(--radius) }
.link-group .chips { grid-column: 2 }
.link-group :global(svg) { margin-top: 0.2rem }
.first { background: var(--warning-soft) }
.first :global(svg) { color: var(--warning) }
.later { background: var(--selected) }
.later :global(svg) { color: var(--primary-text) }
