/* It fills the window, so that it can be scrolled to the top before the reader has added to it. */
.results {
  display: grid;
  grid-template-columns: minmax(0, 1fr);
  align-content: start;
  gap: 1rem;
  min-height: calc(100dvh - 4rem);
  margin-top: 0.5rem;
  outline: 0;
  scroll-margin-top: 1rem;
}

.results:empty { display: none }

@media (width >= 64rem) {
  .results { grid-template-columns: minmax(0, 3fr) minmax(0, 2fr) }
}

p { margin: 0 }
.score { font: 1.15rem/1 var(--font-heading) }
.score b { font-size: 2.6rem }
.score.perfect b { color: var(--right) }
.history { display: flex; flex-wrap: wrap; justify-content: center; gap: 0.75rem 0 }
.history :global(figure) { --glyph-size: 2.7rem; width: 13.2rem }
.hint { font-size: 0.925rem }

.waiting { display: grid; flex: 1; place-content: center; justify-items: center; gap: 0.6rem; color: var(--muted-foreground) }
.waiting :global(svg) { width: 2.5rem; height: 2.5rem; animation: scratch 0.4s infinite alternate }
@keyframes scratch { to { translate: 0.4rem 0.1rem; rotate: 8deg } }
