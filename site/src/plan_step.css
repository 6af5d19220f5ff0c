.order-number {
  display: grid;
  flex: none;
  place-items: center;
  align-self: start;
  width: 2rem;
  height: 2rem;
  border-radius: 50%;
  background: var(--primary);
  color: var(--primary-foreground);
  font-weight: 650;
}

.undated { border: 1.5px dashed var(--input); background: none; color: var(--muted-foreground) }
.step > .row { margin-inline-start: auto }
.follows { color: var(--primary-text) }
