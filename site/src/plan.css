/* On a wide screen the sessions have a column to themselves, with the smaller cards beside it. */
.plan { display: grid; grid-template-columns: minmax(0, 1fr); align-items: start; gap: 1.25rem }

@media (width >= 60rem) {
  .plan { grid-template-columns: minmax(0, 1fr) 22rem; grid-template-rows: auto 1fr }
  .sessions { grid-area: 1 / 1 / span 2 }
}
