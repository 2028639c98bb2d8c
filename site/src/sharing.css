.specimen { --glyph-size: 4rem; display: flex; flex-wrap: wrap; gap: 0.4rem; margin-block: 0.75rem; padding: 0 }
.specimen li { display: grid; margin: 0; font-family: var(--font-heading); text-align: center }
