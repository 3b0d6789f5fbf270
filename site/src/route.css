.cost { display: grid; flex: 0 1 11.5rem; justify-items: start; gap: 0.125rem }
@media (width < 48rem) { .cost { flex-grow: 1; margin-inline-start: 3rem } }

.ticked { display: grid; gap: 0.5rem; margin: 0; padding: 0 }
.ticked:empty { display: none }
.ticked li { display: flex; align-items: center; gap: 0.5rem; margin: 0 }
.ticked :global(svg) { flex: none; color: var(--go) }

.waiting-note { color: var(--foreground); font-style: italic }
