.calendar {
  display: grid;
  grid-template-columns: repeat(7, minmax(0, 1fr));
  gap: 1px;
  overflow: hidden;
  border: 1px solid var(--border);
  border-radius: var(--radius);
  background: var(--border);
}
.heading { padding: 0.5rem 0.75rem; background: var(--muted); font-size: 0.8125rem; font-weight: 600 }

.day { display: grid; align-content: start; gap: 0.25rem; min-height: 6.5rem; padding: 0.375rem; background: var(--card) }
.date { justify-self: start; padding: 0.125rem 0.4rem; border-radius: 1rem; font-size: 0.8125rem; font-weight: 600 }
.past .date { color: var(--muted-foreground); font-weight: 400 }
[aria-current] .date { background: var(--marking); color: var(--asphalt) }

.entry {
  display: grid;
  justify-items: start;
  gap: 0.125rem;
  padding: 0.375rem 0.5rem;
  border-radius: 0.375rem;
  background: color-mix(in srgb, var(--primary) 11%, var(--card));
  color: var(--foreground);
  font-size: 0.8125rem;
  line-height: 1.3;
  overflow-wrap: anywhere;
  text-decoration: none;
}
.entry:hover { outline: 2px solid var(--primary); outline-offset: 1px }
.entry strong { font-weight: 600 }
.entry small { color: var(--muted-foreground); font-size: 0.75rem }
.past .entry, .entry.canceled { background: var(--muted) }
.entry.planned { background: var(--primary) }
.entry.planned, .entry.planned small { color: var(--primary-foreground) }
.in-plan { display: flex; align-items: center; gap: 0.25rem; font-size: 0.75rem; font-weight: 600 }
.canceled strong { text-decoration: line-through }

@media (width < 48rem) {
  .calendar { grid-template-columns: minmax(0, 1fr) }
  .heading, .day.free { display: none }
  .day { min-height: 0; padding: 0.625rem }
  .entry { font-size: 0.9375rem }
}
