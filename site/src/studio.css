.studio { display: grid; grid-template-columns: minmax(0, 1fr); gap: 0.6rem; align-content: start }

.studio .rack {
  display: grid;
  grid-template-columns: repeat(6, minmax(0, 1fr));
  gap: 0.25rem;
  border: 0;
  box-shadow: none;
  overflow: visible;
}

.rack :global([role=tab]) {
  --glyph-size: 100%;
  position: relative;
  display: grid;
  grid-template-columns: minmax(0, 1fr);
  align-content: start;
  justify-items: center;
  gap: 0.1rem;
  height: auto;
  margin: 0;
  padding: 0.25rem;
  border: 2px solid transparent;
  border-radius: 10px;
  box-shadow: none;
}

.rack :global([role=tab][aria-selected=true]) { border-color: var(--primary); background: var(--panel) }
.tile-title { font-family: var(--font-heading); font-size: 1rem; font-weight: 600; line-height: 1.2 }
.mark { position: absolute; top: -2px; right: -2px; display: grid; padding: 2px; border-radius: 50%; color: var(--panel) }
.mark :global(svg) { width: 0.9rem; height: 0.9rem; stroke-width: 3.5 }
.mark.correct { background: var(--right) }
.mark.misread { background: var(--wrong) }
.mark.unreadable { background: var(--unsure) }

.studio .undrawn { color: #8a622047 }
.studio .easel { margin: 0; padding: 0 }

/* The rack stands beside the sheet. The sizes are the workbench's, in style.css. */
@media (width >= 40rem) {
  .studio {
    position: relative;
    align-self: start;
    grid-template-columns: var(--rack-width) minmax(0, var(--sheet-size));
    gap: var(--rack-gap);
  }

  .studio .rack { grid-template-columns: minmax(0, 1fr); align-content: start }

  /* The tools fill their row, and a second would be off the screen. So "Bring back my signs" leaves
     them for the foot of the rack, which makes room for its two lines and a gap above them. */
  .studio :global(.bring-back) {
    position: absolute;
    inset: auto auto 0 0;
    width: var(--rack-width);
    height: auto;
    padding: 0.25rem 0.1rem;
    line-height: 1.15;
    white-space: normal;
  }

  .studio:has(:global(.bring-back)) .rack {
    --button-height: 2.4rem;
    margin-bottom: calc(var(--button-height) + 0.5rem);
  }
}

/* A chosen tab's colors aren't forced, so its text and its background have to be given as a pair. */
@media (forced-colors: active) {
  .rack :global([role=tab][aria-selected=true]) { border-color: Highlight; background: Highlight; color: HighlightText }
  .studio .undrawn { color: var(--sepia) }
}
