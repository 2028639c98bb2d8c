.chart { border: 0; background: none; box-shadow: none }
.chart :global(table) { width: 100%; table-layout: fixed }

.chart :global(:is(th, td)) {
  height: auto;
  padding: 0.3rem 0.2rem;
  border: 0;
  background: var(--panel);
  box-shadow: none;
  text-align: center;
  white-space: normal;
}

.chart :global(:is(th, td):first-child) { width: 4rem; padding-left: 0; text-align: start }
.chart th { color: var(--foreground); font: 600 1rem/1.2 var(--font-heading); vertical-align: top }
strong { font: 600 1.05rem var(--font-heading) }

/* The columns share whatever width there is, so their words are sized by the column. These shares
   leave room for the longest of them, which are "Tanaquil" and "straightens". */
.heading, .generation { container-type: inline-size }
.name { font-size: min(1em, 23cqi) }
small { display: block; color: var(--muted-foreground); font: min(0.72rem, 18cqi)/1.5 var(--font-sans) }

/* Before they'd get too small to read, the captions go, and then the names stand on end. */
@container (width < 3.5rem) {
  small { display: none }
}

@container (width < 2.9rem) {
  .name { font-size: 0.85rem; writing-mode: vertical-rl }
}

.generation { --glyph-size: 100%; max-width: 7rem; margin-inline: auto }
.blank { aspect-ratio: 1; border-radius: 9%; opacity: 0.45 }

/* Each scribe writes their copy out, over a ghost of the one that they were given. */
.fresh :global(.ink polyline) { stroke-dasharray: 1 2; animation: write 0.7s ease-in-out }
@keyframes write { from { stroke-dashoffset: 1 } }

/* On a phone the captions always go, and the copies get as much of the room as they can. */
@media (width < 40rem) {
  .chart :global(:is(th, td)) { padding: 0.1rem }
  .chart :global(:is(th, td):first-child) { width: 2.8rem }
  .chart th { font-size: 0.7rem }
  strong { font-size: 0.9rem }
  small { display: none }
}
