.stats > div { padding-top: 0; border-top: 0 }
.headline dt + dd { color: var(--primary-text) }
.last-time { overflow-wrap: anywhere }
.results { display: grid; grid-template-columns: minmax(0, 1fr); gap: 1.5rem 2rem; align-items: start }
.at-least { font-weight: 700 }
.row-link { text-align: start; white-space: normal; overflow-wrap: anywhere }

@media (min-width: 64rem) {
  .results { grid-template-columns: minmax(0, 1fr) 28rem }
  .results.compared { grid-template-columns: minmax(0, 1fr) 35rem }
  .species-list { order: 1 }
}

/* A phone has room for all four columns only if they're close together. */
@media (max-width: 32rem) {
  .species-list :global(:is(th, td)) { padding-inline: .3rem }
  .species-list :global(tr > :last-child) { padding-inline-start: .9rem }
  .species-list :global(.wrap) { min-width: 5.5rem }

  /* A fifth needs the headings on two lines, and the windows too if the numbers are long. */
  .compared .by-species :global(th button) { width: min-content; white-space: normal; text-align: inherit; line-height: 1.15 }
  .compared .by-species :global(tr > :nth-child(5)) { width: 6rem; padding-inline: .6rem 0; white-space: normal }
  .compared .by-species :global(.wrap) { min-width: 4.5rem }
  .compared .by-species .badge { padding-inline: .2rem }
}
