.stats > div { padding-top: 0; border-top: 0 }
.headline dt + dd { color: var(--primary-text) }
.results { display: grid; grid-template-columns: minmax(0, 1fr); gap: 1.5rem 2rem; align-items: start }
.at-least { font-weight: 700 }
.row-link { text-align: start; white-space: normal; overflow-wrap: anywhere }

@media (min-width: 64rem) {
  .results { grid-template-columns: minmax(0, 1fr) 28rem }
  .species-list { order: 1 }
}

/* A phone has room for all four columns only if they're close together. */
@media (max-width: 32rem) {
  .species-list :global(:is(th, td)) { padding-inline: .3rem }
  .species-list :global(tr > :last-child) { padding-inline-start: .9rem }
  .species-list :global(.wrap) { min-width: 5.5rem }
}
