.study-rows > .applicant { align-items: start }
.note { white-space: pre-line }
.offers { display: grid; flex: 0 1 25rem; gap: 0.4rem }
.offer .badge { margin-inline-start: auto }
.offer { display: flex; flex-wrap: wrap; align-items: center; justify-content: space-between; gap: 0.2rem 1rem; min-height: 1.9rem }
.move { --gap: 0.6rem }
