.ink-well { display: flex; align-items: center; gap: 0.6rem; font-size: 0.875rem }
.ink-well span { min-width: 9.5em; color: var(--muted-foreground); font-weight: 400; text-align: end }
.overdrawn span { color: var(--wrong) }
.gauge { flex: 1; height: 0.5rem; overflow: hidden; border-radius: 0.25rem; background: var(--edge) }
.gauge div { height: 100%; background: var(--foreground) }

@media (forced-colors: active) {
  .gauge { border: 1px solid CanvasText }
  .gauge div { forced-color-adjust: none; background: CanvasText }
}
