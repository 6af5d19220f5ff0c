.study-form { max-width: 48rem }
.fields { display: grid; gap: 1rem }
textarea { min-height: 6rem }
.spoilers { display: grid; gap: 0.4rem; padding: 1rem; border-radius: var(--radius); background: var(--selected) }

@media (min-width: 44rem) {
  .fields { grid-template-columns: 2fr 1fr 1fr }
  .span-2 { grid-column: span 2 }
  .span-3 { grid-column: span 3 }
}
