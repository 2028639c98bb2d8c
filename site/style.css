@import "stet/look";

@palette { color: #a23a1b; gray: warm }

:root {
  --font-heading: "Iowan Old Style", "Palatino Linotype", Palatino, Georgia, "Liberation Serif", serif;
  --radius: 8px;
  --accent: light-dark(#f2e8d1, #372d22);
  --muted: light-dark(#f4ecd9, #322a1f);
  --secondary: light-dark(#f2e8d1, #372d22);

  --desk: light-dark(#faf5e9, #1c1712);
  --panel: light-dark(#fffdf7, #282119);
  --edge: light-dark(#dfd0b2, #463a2b);
  --right: light-dark(#22663f, #84d0a0);
  --wrong: light-dark(#a8281a, #ff9c8a);
  --unsure: light-dark(#7d5a00, #e8c366);

  /* Papyrus and its inks are the same by day and by night. */
  --papyrus: #f0dfb4;
  --soot: #2b1d12;
  --sepia: #8a6220;
  --ochre: #b5401c;
  --lapis: #27509b;
}

html, body { background: var(--desk) }

h1, h2, h3 { font-family: var(--font-heading); letter-spacing: 0 }

.page {
  display: grid;
  grid-template-columns: minmax(0, 1fr);
  gap: 1rem;
  max-width: 78rem;
  margin-inline: auto;
  padding: 1rem clamp(0.75rem, 3vw, 2rem) 3rem;
}

.page h1 { margin: 0; font-size: clamp(1.6rem, 4vw, 2.3rem); line-height: 1.1 }

dialog { background: var(--panel) }

.papyrus {
  color: var(--soot);
  background:
    repeating-linear-gradient(0deg, #8a622007 0 1px, transparent 1px 4px, #fff1 4px 6px, transparent 6px 11px),
    repeating-linear-gradient(90deg, #8a622004 0 2px, transparent 2px 13px),
    var(--papyrus);
  box-shadow: inset 0 0 1.2em #a8782a30;
}

@media (prefers-reduced-motion: reduce) {
  *, ::before, ::after { animation: none !important; transition: none !important }
}

.panel {
  display: flex;
  flex-direction: column;
  gap: 0.75rem;
  padding: clamp(0.75rem, 2vw, 1.25rem);
  border: 1px solid var(--edge);
  border-radius: 12px;
  background: var(--panel);
}

.panel h2 { font-size: 1.4rem }

.page h3 {
  color: var(--muted-foreground);
  font: 600 0.75rem/1.4 var(--font-sans);
  letter-spacing: 0.07em;
  text-transform: uppercase;
}

/* The studio is the rack of signs and the sheet. Its sizes are all set here, and studio.css lays it
   out by them. The standings and the scribes go below it, or beside it in a wide window. */
.workbench {
  --rack-width: 4.4rem;
  --rack-gap: 0.75rem;

  /* This is 500 pixels, so that a pixel is 2 of the sheet's units. */
  --full-sheet-size: 31.25rem;
  --sheet-size: var(--full-sheet-size);
  --studio-width: calc(var(--rack-width) + var(--rack-gap) + var(--sheet-size));

  display: grid;
  grid-template-columns: minmax(0, 1fr);
  gap: 0.4rem 2.5rem;
  width: min(100%, var(--studio-width));
  margin-inline: auto;
}

.beside { display: grid; grid-template-columns: minmax(0, 1fr); align-content: start; gap: 0.9rem }

@media (width >= 64rem) {
  /* The sheet gives way on a short screen, to keep its buttons in view. Above it are the masthead
     and the timeline, and below it are the gauge, the advice and a row of tools. Both heights are as
     measured at 1280 pixels wide, with a little to spare. */
  .workbench {
    --above-sheet: 10.5rem;
    --below-sheet: 8rem;
    --sheet-size: clamp(25rem, 100dvh - var(--above-sheet) - var(--below-sheet), var(--full-sheet-size));
    grid-template-columns: var(--studio-width) minmax(0, 1fr);
    width: 100%;
  }
}
