.comparison { grid-column: 1 / -1; outline: 0; scroll-margin-block: 1rem }
.comparison .evidence { display: flex; flex-wrap: wrap; align-items: center; gap: 1rem 2rem; margin: 0; padding: 0 }

ul { display: flex; flex-wrap: wrap; gap: 0.3rem; margin: 0; padding: 0 }

li {
  display: grid;
  gap: 0.2rem;
  width: min(7.5rem, 27vw);
  margin: 0;
  padding: 0.25rem;
  border: 2px solid transparent;
  border-radius: 12px;
  font-size: 0.875rem;
  text-align: center;
}

li.closest { border-color: currentColor }
li.closest.correct { color: var(--right) }
li.closest.misread { color: var(--wrong) }
li.closest.unreadable { color: var(--unsure) }

li svg { width: 100%; height: auto; border-radius: 8px }
polyline { fill: none; stroke-linecap: round; stroke-linejoin: round; vector-effect: non-scaling-stroke }
.original { stroke: var(--lapis); stroke-width: 8; opacity: 0.35 }
.worn { stroke: var(--soot); stroke-width: 3 }

.finding { display: grid; flex: 1 1 16rem; justify-items: start; gap: 0.5rem }
.finding p { margin: 0; font-size: 0.875rem }
.finding .reason { font: 1.15rem/1.3 var(--font-heading) }

@media (forced-colors: active) {
  .original { opacity: 0.75 }
}
