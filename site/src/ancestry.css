.ancestry {
  --glyph-size: 3.1rem;
  display: grid;
  grid-template-columns: repeat(5, auto);
  align-items: center;
  justify-content: center;
  gap: 0.15rem 0.45rem;
  width: 14.5rem;
  margin: 0;
  color: var(--muted-foreground);
}

svg { width: var(--glyph-size); height: auto; border-radius: 9% }
path { fill: none; stroke: currentColor; stroke-width: 6; stroke-linecap: round; stroke-linejoin: round }
text { fill: var(--ochre); font: 600 78px var(--font-heading); text-anchor: middle }
figcaption { grid-column: 1 / -1; margin: 0; font-size: 0.75rem; text-align: center; white-space: nowrap }
