.advice { display: grid; gap: 0.3rem; padding: 0.6rem 0.75rem; border-radius: var(--radius); background: var(--muted) }
.advice:empty { display: none }
