.loop { display: grid; align-items: center; gap: 1rem 2.5rem; padding: 1.25rem; border-radius: var(--radius); background: var(--destructive-soft) }
@media (min-width: 56rem) { .loop { grid-template-columns: 2fr 3fr } }

h2 { display: flex; align-items: center; gap: 0.5rem; color: var(--destructive) }
ol { position: relative; display: grid; gap: 1.1rem; margin: 0; padding: 0; padding-inline-start: 1.6rem; list-style: none }
li { position: relative; display: flex; flex-wrap: wrap; align-items: center; gap: 0.5rem; margin: 0; padding: 0.55rem 0.9rem; border-radius: var(--radius); background: var(--card) }
li > div { flex: 1 1 8rem }
a { color: inherit; font-weight: 600; text-decoration: none }
small { display: block; color: var(--muted-foreground) }

/* An arrow leads from each study down to the next, and a line from the last back up to the first. */
li:not(:last-child)::after, li:first-child::before { content: ""; position: absolute; border: 6px solid transparent }
li:not(:last-child)::after { inset-block-start: calc(100% + 5px); inset-inline-start: 1.5rem; border-block-start: 9px solid var(--destructive) }
li:first-child::before { inset-block-start: calc(1.8rem - 5px); inset-inline-start: -10px; border-inline-start: 9px solid var(--destructive) }

ol::before {
  content: "";
  position: absolute;
  inset-block: 1.8rem;
  inset-inline-start: 0;
  width: 1.3rem;
  border: 2px solid var(--destructive);
  border-inline-end: 0;
  border-start-start-radius: 0.8rem;
  border-end-start-radius: 0.8rem;
}

/* A plan can have hundreds of loops, so those far down are only laid out when they're scrolled to. */
.loop:nth-of-type(n + 10) { content-visibility: auto; contain-intrinsic-size: auto 14rem }
