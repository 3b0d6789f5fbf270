.minutes { display: grid; flex: none; gap: 0.25rem; width: 9.5rem }
.minutes small { color: var(--muted-foreground); font-variant-numeric: tabular-nums }
.bar { position: relative; height: 0.375rem; border-radius: 1rem; background: var(--border) }
.filled { display: block; height: 100%; border-radius: inherit; background: var(--go) }
.short .filled { background: var(--marking) }
.mark { position: absolute; top: -0.2rem; bottom: -0.2rem; width: 2px; background: var(--foreground) }

.remark { color: var(--foreground); font-style: italic }
.remark.danger { color: var(--destructive) }
