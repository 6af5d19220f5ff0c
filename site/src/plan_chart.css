.chart { margin: 0; background: var(--muted) }
.lanes { display: grid; grid-template-columns: fit-content(32%) minmax(0, 1fr); gap: 0.5rem; direction: ltr }
ol { margin: 0; padding-inline: 0; list-style: none; min-width: 0 }
li { margin: 0; overflow: hidden; text-overflow: ellipsis; white-space: nowrap }
svg { width: 100%; overflow: visible }
text { font-size: 0.8rem; text-anchor: middle }

.grid { stroke: var(--border) }
.tick { fill: var(--muted-foreground) }
.link { stroke: var(--warning-mark); stroke-width: 2 }
.open { fill: var(--card); stroke: var(--input); stroke-width: 1.5 }
.planned circle { fill: var(--primary); stroke: var(--muted); stroke-width: 2 }
.planned text { fill: var(--primary-foreground); font-weight: 650; dominant-baseline: central }
.booked circle { fill: var(--success) }
.booked text { fill: var(--background) }

figcaption { display: flex; flex-wrap: wrap; gap: 0.25rem 1.25rem; margin-top: 0.75rem; color: var(--muted-foreground); font-size: 0.85em }
figcaption span { display: flex; align-items: center; gap: 0.4rem }
.key { width: 0.7rem; height: 0.7rem; border-radius: 50% }
.key.booked { background: var(--success) }
.key.planned { background: var(--primary) }
.key.open { border: 1.5px solid var(--input) }
.key.link { width: 1.2rem; height: 2px; border-radius: 0; background: var(--warning-mark) }
