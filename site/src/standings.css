.standings {
  /* The data table has an --edge of its own, which is a length. */
  --rule: var(--edge);
  container-type: inline-size;
  display: grid;
  grid-template-columns: minmax(0, 1fr);
  gap: 0.1rem;
}

/* Nothing here changes its height as a point moves, or a page that's scrolled to its end would shift. */
header { display: flex; align-items: baseline; justify-content: space-between; gap: 0.5rem; height: 1.2rem; margin: 0 }
.remark { margin: 0; color: var(--muted-foreground); font-size: min(0.85rem, 3.7cqi); line-height: 1.2rem; white-space: nowrap }
.remark.survives { color: var(--right); font-weight: 600 }
.saved .remark { color: var(--wrong); font-weight: 600 }
.saved td { font-style: italic; opacity: 0.8 }

.margins { --edge: 0px; border: 1px solid var(--rule); border-radius: 8px; background: var(--panel); box-shadow: none }
.margins :global(table) { width: 100%; table-layout: fixed }

.margins :is(th, td) {
  height: 1.85rem;
  padding: 0;
  border: 0;
  background: none;
  box-shadow: none;
  line-height: 1;
  text-align: center;
  vertical-align: middle;
  white-space: normal;
}

.margins th { color: var(--foreground); font: 600 0.9rem/1 var(--font-heading) }
.margins th:first-child { width: 2.9rem; padding-left: 0.3rem; text-align: start }
.margins :is([scope=col], .totals > *) { height: 1.4rem }
.margins [scope=col] { box-shadow: inset 0 -1px var(--rule) }
.margins .totals > * { padding-block: 0.15rem; box-shadow: inset 0 1px var(--rule) }
.margins :is(th.current, tr.current > th) { color: var(--primary-text); text-decoration: underline }
.margins tr.current { background: var(--accent) }

/* A dot holds the place of a figure that's still to come. */
.margins .used:empty { background: radial-gradient(circle, var(--rule) 2px, transparent 2.5px) }

b { font-size: 0.875rem; font-variant-numeric: tabular-nums }
small { color: inherit; font-size: 0.66rem; line-height: 1 }
.totals small { display: block; margin-inline: 0.25rem; color: var(--muted-foreground); line-height: 1.1 }

.margin {
  display: flex;
  flex-direction: column;
  align-items: center;
  justify-content: center;
  gap: 0;
  width: 100%;
  height: 1.85rem;
  min-height: 0;
  line-height: 1;
}

.margin:hover { background: var(--rule) }
.margin:focus-visible { outline-offset: -2px }
.margin small { display: flex; align-items: center; gap: 1px; white-space: nowrap }
.margin :global(svg) { width: 0.9em; height: 0.9em; stroke-width: 3.5 }
.margin.correct, .full { color: var(--right) }
.margin.misread { color: var(--wrong) }
.margin.unreadable { color: var(--unsure) }

@container (width < 28rem) {
  h3 { display: none }
}

@container (width >= 33rem) {
  .margins th:first-child { width: 3.6rem; padding-left: 0.6rem }
  .margins :is(th, td), .margin { height: 1.55rem }
  .margin { flex-direction: row; gap: 0.3rem }
  small { font-size: 0.72rem }
}
