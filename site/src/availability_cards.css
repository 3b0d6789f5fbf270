.weekdays { display: grid; grid-template-columns: repeat(7, minmax(0, 1fr)); gap: 0.25rem }
.weekdays label {
  display: flex;
  flex-direction: column-reverse;
  align-items: center;
  gap: 0.375rem;
  padding: 0.5rem 0;
  border-radius: 0.5rem;
  background: var(--muted);
  color: var(--muted-foreground);
  font-size: 0.8125rem;
}
.weekdays label:has(:enabled) { cursor: pointer }
.weekdays label:has(:checked) {
  background: color-mix(in srgb, var(--primary) 14%, var(--card));
  color: var(--foreground);
  font-weight: 600;
}
.weekdays input { margin: 0 }

.shortcut { display: flex; gap: 0.5rem; font-size: 0.875rem }
.shortcut :global(svg) { flex: none; margin-top: 0.125rem; color: var(--primary-text) }
