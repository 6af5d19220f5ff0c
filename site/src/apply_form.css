fieldset { display: grid; gap: 0.4rem; margin: 0; padding: 0; border: 0 }

.date {
  display: grid;
  grid-template-columns: 1.1rem 1fr auto;
  align-items: center;
  gap: 0.15rem 0.7rem;
  padding: 0.6rem 0.8rem;
  border: 1px solid var(--border);
  border-radius: var(--radius);
}

/* The box is drawn by date_boxes.stet, so these rules only reach it by its class. */
.date:has(.box:checked) { border-color: var(--ring); background: var(--selected) }
.box { margin: 0 }
.when { grid-column: 2; font-weight: 500 }
.places { color: var(--muted-foreground); font-size: 0.875em; font-weight: 400 }
.why { grid-column: 2 / 4; font-size: 0.875em; font-weight: 400 }
.unavailable { border-color: transparent; background: var(--muted) }
.unavailable .when { color: var(--muted-foreground); text-decoration: line-through }
