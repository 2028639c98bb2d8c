.ink {
  fill: none;
  stroke: currentColor;
  stroke-linecap: round;
  stroke-linejoin: round;
}

.ghost-line { fill: none; stroke: #b5401c55; stroke-width: 20; stroke-linejoin: round }

.glyph {
  display: block;
  flex: none;
  width: var(--glyph-size, 3.5rem);
  height: auto;
  aspect-ratio: 1;
  border-radius: 9%;
}
