@import "stet/look";

/* The blue of a road sign. The build works out the page's other colors from it. */
@palette { color: #1553b7; gray: cool }

:root { --asphalt: #1c2430; --marking: #ffc933; --go: #23a566 }

/* Signing in */
.sign-in { width: 100%; max-width: 24rem; margin-inline: auto }
.signed-out { visibility: hidden }
.sign-in-again { width: 26rem; border: 0; background: none; box-shadow: none }
.sign-in-again[open] { display: grid; gap: 1rem }
.sign-in-again > .row { order: -1 }
.sign-in-again::backdrop { background: var(--background) }
fieldset[name=code] { display: contents }

/* Pieces that several screens share */
.alert { max-width: none }
form > p { margin: 0 }
.reminder { display: flex; align-items: center }
.stats dd { font-size: 1.25rem; overflow-wrap: anywhere }
.slim { max-width: 32rem }
.fields { display: grid; grid-template-columns: repeat(auto-fit, minmax(8rem, 1fr)); gap: 1rem }
.spread { justify-content: space-between }
.count { padding: 0 0.4rem; border-radius: 1rem; background: var(--marking); color: var(--asphalt); font-size: 0.75rem; font-weight: 700 }
.tally { font-variant-numeric: tabular-nums; display: inline-flex; align-items: center; gap: 0.625rem; white-space: nowrap }
.tally progress { width: 6rem }
.back { display: inline-flex; align-items: center; gap: 0.375rem; justify-self: start; text-decoration: none }
/* Stet puts this straight after the input, inside the box that has the chips. */
.multi-select .field-error { flex-basis: 100%; margin: 0; padding: 0 0.5rem 0.25rem; color: var(--destructive) }
.account-link { display: flex; text-decoration: none }

.titled { display: grid; flex: 1; min-width: 0; overflow-wrap: anywhere }
.titled strong { font-weight: 600 }
.titled strong a { color: inherit; text-decoration: none }
.titled strong a:hover { text-decoration: underline }
.titled small { color: var(--muted-foreground) }
.list small { white-space: normal }

.topic { display: flex; flex: 1; align-items: center; gap: 0.75rem; min-width: 0 }

/* A list whose rows have a title and then figures and buttons, which wrap under it on a phone */
.records:empty { display: none }
.records > li { flex-wrap: wrap; align-items: center; gap: 0.5rem 1.25rem }
.records > li > .topic { flex: 1 1 16rem }
.records > li > :is(.buttons, .outcome) { flex: none }
.buttons { --gap: 0.375rem }
.decision { justify-content: end; min-width: 11.5rem }
.outcome { display: flex; justify-content: end; min-width: 8.5rem }

.topic-sign {
  display: inline-grid;
  flex: none;
  place-items: center;
  width: 2.25rem;
  height: 2.25rem;
  border-radius: 0.5rem;
  outline: 1.5px solid white;
  outline-offset: -4px;
  background: #1553b7;
  color: white;
  font-weight: 700;
  font-variant-numeric: tabular-nums;
}
.topic-sign.extra { background: #5b6472 }

@media (width < 48rem) {
  .records > li { column-gap: 0.75rem }
  .records > li > .topic { flex-basis: 100% }
  .unclaimed > li > .topic { flex-basis: 10rem }
  .records > li > .outcome { min-width: 0; margin-inline-start: auto }
  .decision { min-width: 0; margin-inline-start: auto }
  .decision:empty { display: none }
  nav .count { position: absolute; margin-inline-start: 2rem; align-self: center; translate: 0 -0.875rem }
}
