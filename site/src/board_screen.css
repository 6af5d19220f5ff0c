.filters { display: flex; gap: 0.5rem }
.filters input { flex: 0 1 22rem; min-width: 0 }
.filters select { width: auto }

.cards {
  display: grid;
  grid-template-columns: repeat(auto-fill, minmax(min(19rem, 100%), 1fr));
  gap: 1.25rem;
  padding: 0;
  list-style: none;
}

.study { position: relative; display: flex; flex-direction: column; margin: 0; padding: 0; overflow: hidden }
.study:hover { border-color: var(--ring) }
.banner { height: 4.5rem }
.about { display: flex; flex: 1; flex-direction: column; gap: 0.6rem; padding: 1rem }
.byline { font-size: 0.875em }

/* The title's link covers the whole card. */
h2 a { color: inherit; text-decoration: none }
h2 a::after { content: ""; position: absolute; inset: 0 }

.summary { margin: 0; display: -webkit-box; overflow: hidden; -webkit-box-orient: vertical; -webkit-line-clamp: 2 }
.foot { margin-top: auto; font-size: 0.925em }
.corner { position: absolute; inset-block-start: 0.6rem; inset-inline-end: 0.6rem; z-index: 1; border-radius: 50%; background: var(--card) }
