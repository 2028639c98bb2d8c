.letter { margin: 0; padding: 0.75rem 1rem; border-radius: 8px; font: italic 1.2rem/3.4rem var(--font-heading) }

.word {
  --glyph-size: 3.4rem;
  display: inline-grid;
  justify-items: center;
  margin-bottom: 0.35rem;
  font: 0.85rem/1.15 var(--font-sans);
  vertical-align: top;
}

.word :global(.glyph) { background: none; box-shadow: none }
.word :is(b, small) { animation: read-out 0.35s calc(var(--position) * 0.15s) backwards }
.word small { font-size: 0.7rem }
.correct b { color: #1c5a36 }
.misread b { color: #a01f10; text-decoration: underline wavy 1px; text-underline-offset: 1px }
.unreadable b { color: #664800 }

@keyframes read-out { from { opacity: 0; translate: 0 -0.4rem } }

/* Forced colors take away the letter's papyrus, which its signs were relying on. */
@media (forced-colors: active) {
  .word :global(.glyph) { color: CanvasText }
}
