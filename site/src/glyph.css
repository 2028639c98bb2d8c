.ink {
  fill: none;
  stroke: currentColor;
  stroke-linecap: round;
  stroke-linejoin: round;
}

.ghost-line { fill: none; stroke: #b5401c55; stroke-width: 20; stroke-linejoin: round }

/* These keep their width, so that they still show on the smallest copies. */
.ruled-line { stroke: var(--lapis); stroke-opacity: 0.4; stroke-width: 1px; vector-effect: non-scaling-stroke }

.glyph {
  display: block;
  flex: none;
  width: var(--glyph-size, 3.5rem);
  height: auto;
  aspect-ratio: 1;
  border-radius: 9%;
}
