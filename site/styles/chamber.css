/* The chamber keeps one height, so that what's below it stays still while the pointer moves. */
.chamber {
  display: grid;
  flex: none;
  grid-template: auto 8.2rem auto / 12.1rem minmax(0, 1fr);
  gap: 0.35rem 0.9rem;
  padding: 0.35rem 1.1rem 0.6rem;
}
.chamber > header { display: flex; grid-column: 1 / -1; align-items: center; margin-right: -0.5rem }
.chamber > header time { font-family: var(--font-heading); font-size: 1.25rem; font-variant-numeric: tabular-nums; font-weight: 700 }
.chamber > header span { flex: 1; margin-left: 0.6rem; overflow: hidden; color: var(--muted-foreground); font-size: 0.8rem; text-overflow: ellipsis; white-space: nowrap }

.seats { width: 100%; height: 100%; overflow: visible }
.seats text { fill: currentColor; text-anchor: middle; dominant-baseline: central }
.eligible-count { color: var(--eligible); font-family: var(--font-heading); font-size: 34px; font-weight: 700 }
.caption { color: var(--muted-foreground); font-size: 12px }
.seats.short :is(.eligible-count, .verdict) { color: var(--alarm); font-weight: 700 }

.bench { fill: none; stroke: var(--secondary); stroke-linecap: round; stroke-width: 29 }
.seat { color: var(--muted-foreground); font-weight: 600; cursor: default }
.seat circle { fill: transparent; stroke: var(--input); stroke-dasharray: 2 2; transition: fill 0.15s }
[data-seat=eligible] { color: var(--sheet) }
[data-seat=eligible] circle { fill: var(--eligible); stroke: none }
[data-seat^=aside] { color: var(--foreground) }
[data-seat^=aside] circle { stroke: var(--aside); stroke-width: 1.5 }
[data-seat=aside_in_room] circle { fill: var(--aside-soft); stroke-dasharray: none }
.seat.has-floor circle { stroke: var(--foreground); stroke-width: 3; stroke-dasharray: none }

/* Ballots are filled and hollow as the timeline's carried and lost votes are. */
:is(.seat, svg)[data-ballot] { --seat: var(--sheet); --edge: var(--foreground); color: var(--foreground) }
:is(.seat, svg)[data-ballot=ayes] { --seat: var(--edge); color: var(--sheet) }
:is(.seat, svg)[data-ballot=abstentions] { --seat: color-mix(in oklab, var(--edge) 22%, var(--sheet)) }
.chamber .unentitled { --edge: var(--alarm) }
.chamber :is([data-ballot], .unentitled) :is(circle, rect) { fill: var(--seat, var(--sheet)); stroke: var(--edge); stroke-width: 1; stroke-dasharray: none; transition: none }
.ballot-mark { fill: none; stroke: currentColor; stroke-linecap: round; stroke-linejoin: round; stroke-width: 1.7px; vector-effect: non-scaling-stroke }
.ballot-key { display: flex; flex-wrap: wrap; grid-column: 1 / -1; gap: 0 0.5rem; margin: 0; padding: 0; color: var(--muted-foreground); font-size: 0.7rem; list-style: none }
.ballot-key.unseen { visibility: hidden }
.ballot-key li { display: flex; align-items: center; gap: 0.2rem; margin: 0 }
.ballot-key svg { width: 0.85rem; height: 0.85rem }
.no-ballot { fill: var(--eligible) }

/* Those who stood aside get up to three lines, and those not present get the lines that are left. */
.exceptions { display: grid; grid-template: auto auto auto 1fr / minmax(0, 1fr); gap: 0; margin: 0; font-size: 0.8rem; line-height: 1.3 }
.exceptions dt { color: var(--muted-foreground); font-size: 0.75rem; font-weight: 400 }
.exceptions dd:first-of-type { --room: 3lh; margin: 0 0 0.4rem }
.exceptions dd:last-of-type { --room: round(down, 100cqh, 1lh); margin: 0; container-type: size }

/* A large council's ballots take the whole width, and the two lists go side by side below them. */
.chamber.roomy { grid-template: auto 11.5rem / minmax(0, 1fr) }
.roomy .exceptions { grid-template: auto 2lh / repeat(2, minmax(0, 1fr)); grid-auto-flow: column; column-gap: 0.9rem; order: 1 }
.roomy .exceptions dd:first-of-type { --room: 2lh; margin: 0 }
.roomy .ballot-key { justify-content: center }
.roomy .latest-note { order: 2 }

/* A flag is never cut. An unseen copy of the meeting's longest keeps room for it at every moment,
   and a note that has no flag takes that room. But a flag may name the whole council, so one that
   would crowd out the details lengthens the chamber only while it shows. */
.latest-note {
  display: grid;
  grid-column: 1 / -1;
  grid-template: 1lh minmax(var(--spare, 1lh), auto) / minmax(0, 1fr);
  padding: 0.4rem 0.6rem;
  border-radius: 6px;
  background: var(--secondary);
  font-size: 0.8rem;
  line-height: 1.4;
}
.latest-note::after { content: attr(data-longest-flag); max-height: var(--most-kept, max(4lh, 30dvh)); overflow: hidden; font-weight: 600; visibility: hidden }
.latest-note::after, .latest-note .flag { grid-area: 2 / 1; margin: 0; overflow-wrap: anywhere }
.latest-note.flagged { background: var(--alarm-soft) }
.latest-note time { font-weight: 700 }
.note-wording { --room: 100cqh; grid-area: 1 / 1 / 3; container-type: size }
.flagged > .note-wording { grid-row: 1 }

/* --room is a whole number of lines. A float of no width pushes the button down to the last one. */
.abridged { max-height: var(--room); overflow: clip; overflow-wrap: anywhere }
.abridged:has(.more)::before { content: ""; float: right; height: calc(var(--room) - 1lh) }
.abridged .more { float: right; clear: right; height: 1lh; min-height: 0; padding: 0 0 0 0.3rem; font: inherit; font-weight: 600; outline-offset: -2px }
.whole-text {
  width: calc(var(--anchor-width) - 2.2rem);
  max-height: var(--available-height);
  margin: 0;
  padding: 0.6rem;
  overflow-y: auto;
  border: 1px solid var(--border);
  border-radius: 6px;
  background: var(--sheet);
  box-shadow: 0 2px 10px #00000026;
}

/* The cursor on the timeline */
.cursor-layer { position: absolute; inset: 0 0 0 var(--gutter); overflow: clip; pointer-events: none }
.cursor-line { border-left: 1px solid var(--foreground) }
.cursor-time {
  position: absolute;
  top: 0.2rem;
  padding: 0 0.35rem;
  translate: -50%;
  border-radius: 4px;
  background: var(--foreground);
  color: var(--sheet);
  font-weight: 600;
  line-height: 1.2rem;
}
