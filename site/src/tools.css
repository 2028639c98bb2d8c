.tools { display: flex; flex-wrap: wrap; gap: 0.25rem; min-height: 2rem }
.tools :global(button) { padding-inline: 0.4rem }
.tools.crowded :global(button svg) { display: none }

/* Here the tools fill their row, and a second would be off the screen. So this goes under the rack. */
@media (width >= 40rem) {
  .tools .bring-back {
    position: absolute;
    inset: auto auto 0 0;
    width: var(--rack-width);
    height: auto;
    padding: 0.25rem 0.1rem;
    line-height: 1.15;
    white-space: normal;
  }
}

/* A phone has to show the sheet and the standings' last row together. */
@media (width < 40rem) {
  .tools :global(button svg) { display: none }
  .tools.crowded :global(button) { padding-inline: 0.3rem }
}
