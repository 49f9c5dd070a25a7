/* The chart and its slider share their columns, so that the two line up. */
.species-panel {
  --chart-columns: clamp(4.6rem, 17%, 7rem) minmax(0, 1fr);
  --chart-gap: .85rem;
  --gap: .75rem;
  scroll-margin-top: 5rem;
}

h2 { font: 700 1.5rem / 1.2 var(--font-heading) }
.other-names { overflow-wrap: anywhere }
.slider { display: grid; grid-template-columns: var(--chart-columns); gap: var(--chart-gap); align-items: center; padding-inline-end: .75rem }
.slider label { font-size: .8rem; line-height: 1.15; color: var(--muted-foreground) }

/* The thumb's middle stops half a thumb short of each end. */
.slider input { width: calc(100% + 16px); max-width: none; margin-inline: -8px }

.window-heading { min-height: 2rem }

.sum { padding: 0; list-style: none; font-variant-numeric: tabular-nums }
.sum li { display: grid; grid-template-columns: minmax(0, 2fr) minmax(0, 4fr) 4.5rem; gap: .75rem; align-items: center; margin: 0; padding: .45rem 0; border-top: 1px solid var(--border); overflow-wrap: anywhere }
.sum b { text-align: end; white-space: nowrap }
.sum .total { grid-template-columns: 1fr auto; border-top: 2px solid var(--foreground); font-weight: 600 }
.reports { display: flex; flex-wrap: wrap; align-items: center; gap: .25rem .6rem; font-size: .85rem }

@media print { .slider { display: none } }
