.hires { display: grid; gap: 0.3rem; margin: 0; padding: 0 }
.hires > :global(li) { margin: 0; padding: 0.2rem 0.3rem; background: var(--panel); border-color: var(--edge) }

.hire { --glyph-size: 3.2rem; display: flex; flex: 1; align-items: center; gap: 0.6rem; min-width: 0 }
.terms { display: grid; flex: 1; font-size: 0.85rem; line-height: 1.25 }
.terms strong { font: 600 1.05rem/1.2 var(--font-heading) }
input { flex: none; width: min(8rem, 22vw) }

.vacancies { display: flex; flex-wrap: wrap; gap: 0.4rem }
