.scriptorium { display: flex; flex-direction: column; gap: 0.6rem }

h2 { font-size: 1.6rem; line-height: 1.2 }
.date { color: var(--muted-foreground); font-weight: 400 }
hgroup p { margin: 0.15rem 0 0.3rem; font-size: 0.95rem }

.line-of-scribes { --glyph-size: 5.4rem; display: grid; gap: 0.5rem; margin: 0; padding: 0 }
.line-of-scribes:has(> :nth-child(4)) { --glyph-size: 4.2rem }
.line-of-scribes:has(> :nth-child(5)) { --glyph-size: 3rem; gap: 0.3rem }

li { position: relative; display: flex; align-items: center; gap: 0.85rem; margin: 0 }
li div { flex: 1 }
li strong { font-family: var(--font-heading); font-size: 1.1rem; line-height: 1.2 }

/* A thread joins each copy to the one that it was made from. */
li + li::before {
  content: "";
  position: absolute;
  bottom: 100%;
  left: calc(var(--glyph-size) / 2 - 1px);
  height: 0.5rem;
  border-left: 2px solid var(--ochre);
}

.habit { margin: 0; font-size: 0.925rem }

/* Its width is steady, so that the habit beside it doesn't rewrap as a held point changes the count. */
.tally { min-width: 7.5em; color: var(--muted-foreground); text-align: end; white-space: nowrap }

.dispatch { display: grid; gap: 0.5rem; margin-top: 0.6rem }

blockquote {
  margin: 0;
  padding: 0;
  border: 0;
  color: inherit;
  font: italic 1.15rem/1.35 var(--font-heading);
}

blockquote b { color: var(--primary-text); font-style: normal }
.dispatch :global(button) { height: 2.6rem; padding-inline: 1.1rem; font-size: 1rem }

/* Side by side, the copies and the message stay in view below the standings. */
@media (width >= 75rem) {
  .scriptorium h3 { margin: 0 }
  .line-of-scribes { grid-auto-flow: column; grid-auto-columns: minmax(0, 1fr); gap: 0.3rem }
  .line-of-scribes:has(> :nth-child(5)) { --glyph-size: 3.6rem }
  .line-of-scribes li { flex-direction: column; align-items: stretch; gap: 0.1rem }
  .line-of-scribes li::before { content: none }

  .line-of-scribes li:not(:last-child)::after {
    content: "";
    position: absolute;
    inset: calc(var(--glyph-size) / 2 - 1px) -0.3rem auto var(--glyph-size);
    border-top: 2px solid var(--ochre);
  }

  .habit { font-size: 0.85rem; line-height: 1.25 }
  .tally { min-width: 0; overflow: hidden; text-align: start; text-overflow: ellipsis }
  .line-of-scribes:has(> :nth-child(5)) .habit { font-size: 0.75rem }
  .line-of-scribes:has(> :nth-child(5)) .tally { font-size: 0.68rem }
  .dispatch { margin-top: 0.3rem }
}
