.tools { display: flex; flex-wrap: wrap; gap: 0.25rem; min-height: 2rem }
.tools :global(button) { padding-inline: 0.4rem }
.tools.crowded :global(button svg) { display: none }

/* In a wider window, studio.css moves "Bring back my signs" out of this row. */

/* A phone has to show the sheet and the standings' last row together. */
@media (width < 40rem) {
  .tools :global(button svg) { display: none }
  .tools.crowded :global(button) { padding-inline: 0.3rem }
}
