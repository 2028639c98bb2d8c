/* It's never taller than the window. svh doesn't change as a phone's bars slide away, and dvh would. */
.sheet {
  display: block;
  justify-self: center;
  width: min(100%, 100svh - 1rem);
  height: auto;
  aspect-ratio: 1;
  border-radius: 10px;
  box-shadow: inset 0 0 3rem #a8782a45, 0 1px 2px #3a240c40, 0 8px 22px -8px #3a240c66;
  cursor: crosshair;
  touch-action: none;
  user-select: none;
}

.sheet:focus:not(:focus-visible) { outline: 0 }

.ruling { stroke: #8a622033; stroke-width: 2 }

.prompt { fill: #6b4a1c; font: italic 42px var(--font-heading); text-anchor: middle }

.guide {
  fill: none;
  stroke: #8a622059;
  stroke-width: 9;
  stroke-dasharray: 1 20;
  stroke-linecap: round;
}

.dot { fill: #b5401c1f; stroke: var(--ochre); stroke-width: 5; transition: fill 0.15s }
.dot.reached { fill: #d9873aa0; stroke: transparent }
.corner { fill: var(--papyrus) }

/* A handle at the very edge shows whole, and can be taken from outside it. */
.sheet.reshaping { overflow: visible; cursor: grab }
.handle { fill: var(--papyrus); stroke: var(--lapis); stroke-width: 7 }
.chosen { fill: var(--lapis); stroke: var(--papyrus); stroke-width: 6 }
.chosen-side { fill: none; stroke: var(--papyrus); stroke-width: 6; stroke-dasharray: 14 12 }

.next-line, .tip, .aim { fill: none; stroke: var(--lapis); stroke-width: 5 }
.next-line { stroke-dasharray: 14 12 }

/* A mouse has its own cursor, so the cross is only for the keyboard. */
.aim { display: none }
.sheet:focus-visible .aim { display: inline }

.sheet.refused .stroke { opacity: 0.3 }
.sheet.refused .dot:not(.reached) { animation: call 0.5s 3; stroke-width: 10 }
@keyframes call { 50% { fill: var(--ochre) } }

@media (forced-colors: active) {
  .guide { stroke: var(--sepia) }
}
