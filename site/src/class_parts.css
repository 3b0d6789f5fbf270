.class-badges { --gap: 0.25rem }
.class-badges .badge { height: auto; white-space: normal; overflow-wrap: anywhere }
/* For the calendar, where it has to stand out on both a pale session and a blue one. */
.class-badges.compact .badge {
  padding: 0 0.3rem;
  border: 1px solid var(--muted-foreground);
  background: var(--card);
  color: var(--foreground);
  font-size: 0.6875rem;
  line-height: 1.25;
}
.class-picker { display: grid; gap: 0.375rem }
