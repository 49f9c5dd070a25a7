.stats > div { padding-top: 0; border-top: 0 }
.headline dt + dd { color: var(--primary-text) }
.results { display: grid; grid-template-columns: minmax(0, 1fr); gap: 1.5rem 2rem; align-items: start }
.at-least { font-weight: 700 }
.row-link { text-align: start; white-space: normal }

@media (min-width: 64rem) { .results { grid-template-columns: minmax(0, 1fr) 28rem } }

/* A phone has no room for the window's column, and the chart gives that too. */
@media (max-width: 32rem) { .results :global(tr > :nth-child(4)) { display: none } }
