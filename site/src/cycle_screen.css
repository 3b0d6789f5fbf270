.halves { display: grid; grid-template-columns: repeat(auto-fit, minmax(min(22rem, 100%), 1fr)); align-items: start; gap: 1.25rem }
.whole-row { grid-column: 1 / -1 }
.planned { max-height: 24rem; overflow-y: auto }
