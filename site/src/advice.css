/* It has room for two lines, so that the page doesn't move under the pen when the words change. */
.advice { min-height: 2lh; margin: 0; font-size: 0.925rem }
.advice.refused { color: var(--wrong) }

/* A phone has to show the sheet and the standings' last row together. */
@media (width < 40rem) {
  .advice { font-size: 0.85rem; line-height: 1.35 }
}
