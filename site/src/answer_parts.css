.offer .badge { margin-inline-start: auto }
.offer { display: flex; flex-wrap: wrap; align-items: center; justify-content: space-between; gap: 0.2rem 1rem; min-height: 1.9rem }
