/* The minutes, as a sheet of paper on the screen and on the printer. */
.minutes-screen {
  display: grid;
  grid-template: auto auto / minmax(0, 46rem) 22rem;
  align-content: start;
  justify-content: center;
  gap: 0.75rem 2rem;
  height: 100%;
  padding: 0.75rem 1.25rem 3rem;
  overflow-y: auto;
}
.minutes-buttons { display: flex; flex-wrap: wrap; grid-column: 1 / -1; gap: 0.25rem }
.minutes-screen > aside h2 { margin: 0 0 0.5rem; font-size: 1.1rem }

.minutes { padding: clamp(1rem, 4vw, 3rem); border: 1px solid var(--border); background: var(--sheet); box-shadow: 0 2px 10px #0000000d }
.minutes > header { margin-bottom: 1rem; padding-bottom: 1rem; border-bottom: 3px double var(--input); text-align: center }
.minutes > header h2 { font-size: 1.7rem; overflow-wrap: anywhere }
.minutes > header p { margin: 0.25rem 0 0; color: var(--muted-foreground) }
.minutes h3 { margin: 1.6rem 0 0.4rem; color: var(--ink); font-size: 1.1rem; break-after: avoid; overflow-wrap: anywhere }
.minutes .paragraph { font-size: 1rem }
.minutes section > .flag { margin-top: 0.6rem }

/* The voting record scrolls in a box of its own, with the names and the headings in view. */
.voting-record > header { display: flex; flex-wrap: wrap; align-items: baseline; justify-content: space-between }
.voting-record .hint { margin-top: 0 }
.voting-record .data-table { font-size: 0.8rem }
.voting-record :is(th, td) { height: auto; padding-block: 0.3rem; font-size: inherit; white-space: nowrap }
.voting-record :is(th, td):first-child { min-width: 6.5rem; font-weight: 600; white-space: normal; overflow-wrap: anywhere }
@media screen {
  .on-paper { display: none }
  .on-screen .data-table { max-height: 75dvh }
}
@media screen and (width >= 600px) { .voting-record :is(th, td):first-child { min-width: 10rem } }
@media screen and (width < 600px) { .voting-record .flag { white-space: normal } }

@media print {
  .on-screen, .voting-record :is(button, .hint) { display: none }
  .voting-record > header { break-after: avoid }
  .on-paper + .on-paper { margin-top: 1.5rem }
  .on-paper table { width: 100%; min-width: 0; table-layout: fixed }
  .on-paper :is(th, td) { padding-inline: 0.25rem; white-space: normal; overflow-wrap: anywhere }
  .on-paper th:first-child { width: 25% }
  .masthead, .minutes-buttons, .minutes-screen > aside { display: none }
  .app, .minutes-screen { display: block; height: auto; overflow: visible }
  .minutes { padding: 0; border: 0; box-shadow: none }
  .timeline { print-color-adjust: exact }
}
