.study-rows > .applicant { align-items: start }
.note { white-space: pre-line }
.offers { display: grid; flex: 0 1 25rem; gap: 0.4rem }
