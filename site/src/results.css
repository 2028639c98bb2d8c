.results { display: grid; grid-template-columns: minmax(0, 1fr); gap: 1rem; outline: 0; scroll-margin-top: 1rem }
.results:empty { display: none }

@media (width >= 64rem) {
  .results { grid-template-columns: minmax(0, 3fr) minmax(0, 2fr) }
}
