.timeline { gap: 0; overflow-x: auto; box-shadow: inset 0 -1px var(--edge); border: 0 }

.timeline :global([role=tab]) {
  position: relative;
  flex: 1 0 auto;
  justify-content: start;
  gap: 0.55rem;
  height: auto;
  margin: 0;
  padding: 0.3rem 1rem 0.5rem 0.25rem;
}

.seal {
  display: grid;
  place-items: center;
  width: 2rem;
  height: 2rem;
  border: 1.5px solid var(--edge);
  border-radius: 50%;
  font: 600 1rem var(--font-heading);
}

:global([aria-selected=true]) > .seal { border-color: var(--primary); background: var(--primary); color: var(--primary-foreground) }
.timeline .seal.won { border-color: var(--right); background: var(--right); color: var(--panel) }

.stop { display: grid; text-align: start }
.stop b { font: 600 1.05rem/1.15 var(--font-heading) }
.stop small { font-size: 0.75rem; font-weight: 400; line-height: 1.2 }

.finale { margin: 0; padding: 0.75rem 1rem; border-left: 3px solid var(--right); background: var(--desk) }

/* A phone has room to name only the chapter that's open. */
@media (width < 40rem) {
  .timeline :global([role=tab]) { flex-grow: 0; padding-right: 0.35rem }
  .timeline :global([role=tab][aria-selected=true]) { flex-grow: 1 }
  :global([aria-selected=false]) > .stop { position: absolute; width: 1px; height: 1px; overflow: hidden; clip-path: inset(50%) }
}
