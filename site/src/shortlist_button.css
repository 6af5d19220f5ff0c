.heart[aria-pressed=true] { color: var(--primary-text) }
.heart[aria-pressed=true] :global(svg) { fill: currentColor }
