.board { display: grid; gap: 0.6rem }

/* A phone has to show the sheet and the standings' last row together. */
@media (width < 40rem) {
  .board { gap: 0.4rem }
}
