.welcome { display: grid; align-content: center; align-items: center; gap: 2.5rem 4rem; max-width: 68rem; min-height: 100dvh; margin-inline: auto; padding: 2rem 1.25rem }
@media (min-width: 56rem) { .welcome { grid-template-columns: 1fr 24rem } }

.pitch { display: grid; gap: 1.1rem }
.pitch > * { margin: 0 }
.name { display: flex; align-items: center; gap: 0.5rem; color: var(--primary-text); font-size: 1.15rem; font-weight: 650 }
h1 { font-size: clamp(1.9rem, 4.5vw, 3rem); line-height: 1.1 }
.lead { color: var(--muted-foreground); font-size: 1.125rem }

ol { display: grid; grid-template-columns: 1fr 1fr; gap: 0.75rem; padding: 0; list-style: none }
li { margin: 0; padding: 0; overflow: hidden }
li p { display: grid; margin: 0; padding: 0.7rem 0.9rem }
.strip { height: 4.5rem }
small { color: var(--muted-foreground) }
