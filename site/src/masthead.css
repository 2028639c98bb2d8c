.masthead { display: flex; flex-wrap: wrap; align-items: center; justify-content: center; gap: 0.6rem 2rem; margin: 0 }
.title { flex: 1 1 20rem }
.title p { margin: 0.3rem 0 0; color: var(--muted-foreground); font-size: 0.95rem }

h2 { outline: 0 }
.rules { display: grid; gap: 0.6rem; margin-block: 0.75rem; padding-left: 1.25rem }
.rules li { margin: 0 }
