.chart { --row-background: var(--panel); border: 0; background: none; box-shadow: none }
.chart :global(table) { width: 100%; table-layout: fixed; min-width: calc(var(--generations) * 4.4rem + 4rem) }

.chart :global(:is(th, td)) {
  height: auto;
  padding: 0.3rem 0.2rem;
  border: 0;
  background: var(--panel);
  box-shadow: none;
  text-align: center;
}

.chart :global(:is(th, td):first-child) { width: 4rem; padding-left: 0; text-align: start }
.chart th { color: var(--foreground); font: 600 1rem/1.2 var(--font-heading); vertical-align: top }
small { display: block; color: var(--muted-foreground); font: 0.72rem/1.5 var(--font-sans) }
strong { font: 600 1.05rem var(--font-heading) }

.generation { --glyph-size: 100%; max-width: 7rem; margin-inline: auto }
.blank { aspect-ratio: 1; border-radius: 9%; opacity: 0.45 }

/* Each scribe writes their copy out, over a ghost of the one that they were given. */
.fresh :global(.ink polyline) { stroke-dasharray: 1 2; animation: write 0.7s ease-in-out }
@keyframes write { from { stroke-dashoffset: 1 } }

/* On a phone the captions go, so that the last copy is on the screen beside the first. */
@media (width < 40rem) {
  .chart :global(table) { min-width: calc(var(--generations) * 2.5rem + 2.8rem) }
  .chart :global(:is(th, td)) { padding: 0.1rem }
  .chart :global(:is(th, td):first-child) { width: 2.8rem }
  .chart th { overflow: hidden; font-size: 0.7rem; text-overflow: ellipsis }
  strong { font-size: 0.9rem }
  small { display: none }
}
