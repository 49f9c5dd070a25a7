.chart {
  display: grid;
  grid-template-columns: var(--chart-columns);
  column-gap: var(--chart-gap);
  padding-inline-end: .75rem;
  font-size: .8rem;
  font-variant-numeric: tabular-nums;
  print-color-adjust: exact;
}

.label { grid-column: 1; align-self: center; color: var(--muted-foreground); line-height: 1.15; overflow-wrap: anywhere }
.timeline { padding-top: 2rem }
.plot, .axis { position: relative }
.totals { height: 7rem; border-top: 1px dashed var(--raw); border-bottom: 1px solid var(--muted-foreground) }
.lane { min-height: 2.25rem; border-bottom: 1px solid var(--border) }

svg { position: absolute; inset: 0; width: 100%; height: 100% }
path { fill: color-mix(in oklab, var(--counted) 35%, transparent) }

.band { position: absolute; inset-block: 0; min-width: 2px; background: var(--window) }
.bar { position: relative }
.bar b { position: absolute; font-size: 1rem }
.window-bar { position: absolute; inset: auto 0 0; border-radius: 3px 3px 0 0; background: var(--counted) }
.window-bar b { bottom: 100%; left: 50%; translate: -50% }

.comparison { row-gap: .4rem; padding-top: .5rem }
.track { padding-inline-end: 4rem }
.track .bar { height: 1.5rem; min-width: 3px; border-radius: 0 4px 4px 0 }
.track b { top: 50%; left: 100%; translate: .5rem -50% }
.best-bar { background: var(--counted) }
.raw-bar { background: repeating-linear-gradient(135deg, var(--raw) 0 4px, var(--muted) 4px 7px) }

.dot {
  position: absolute;
  top: 50%;
  translate: -50% -50%;
  aspect-ratio: 1;
  border: 1.5px solid var(--muted-foreground);
  border-radius: 50%;
  background: color-mix(in oklab, var(--card) 60%, transparent);
}
.dot.counted { z-index: 1; border-color: var(--card); background: var(--counted) }

.axis { grid-column: 2; height: 1.5rem; color: var(--muted-foreground) }
.axis span { position: absolute; top: .3rem; translate: -50% }
