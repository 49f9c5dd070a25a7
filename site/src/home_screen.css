.count-cards {
  display: grid;
  grid-template-columns: repeat(auto-fill, minmax(min(19rem, 100%), 1fr));
  gap: 1rem;
  padding: 0;
  list-style: none;
}

.count-card { position: relative; display: grid; grid-template-rows: auto auto 1fr; gap: .25rem; margin: 0 }
.count-card:hover { border-color: var(--primary) }
.count-card h3 { font-size: 1.05rem }
.count-card h3 + p { margin: 0 }
.count-card h3 a { color: inherit; text-decoration: none }

/* The title's link covers the whole card. */
.count-card h3 a::after { content: ""; position: absolute; inset: 0 }

.totals { display: grid; align-content: start; margin-block: .75rem }
.totals strong { font: 600 1.5rem var(--font-heading); color: var(--primary-text) }
