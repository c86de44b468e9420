/* Lanes, and the bars and pins that are placed along them. */
.timeline { --gutter: 8.5rem; display: flex; flex-direction: column; height: 100%; background: var(--sheet) }
.scroller { flex: 1; min-height: 0; overflow-y: auto }
.lanes {
  overflow-x: clip;
  position: relative;
  isolation: isolate;
  display: flex;
  flex-direction: column;
  min-height: 100%;
  font-size: 0.75rem;
  outline-offset: -2px;
  touch-action: pan-y;
  user-select: none;
}
.lanes > * { flex: none }
.lanes.zoomed { cursor: grab }

.lane { display: grid; grid-template-columns: var(--gutter) 1fr; border-bottom: 1px solid var(--border) }
.lane-name { align-self: center; padding: 0 0.5rem 0 1.25rem; font-weight: 600 }
.lane-name small { display: block; color: var(--muted-foreground); font-size: inherit; font-weight: 400 }
.track { position: relative; overflow: clip }
.bar { position: absolute; top: 0; bottom: 0; min-width: 2px; container-type: inline-size }
.pin { position: absolute; top: 0; bottom: 0 }

.axis { position: sticky; top: 0; z-index: 3; background: var(--sheet); height: 1.6rem; color: var(--muted-foreground); font-variant-numeric: tabular-nums }
.axis .track { overflow: visible; clip-path: inset(0 0 0 -2rem) }
.axis .pin { translate: -50%; line-height: 1.6rem }

.backdrop { position: absolute; inset: 1.6rem 0 0 var(--gutter); z-index: -1; overflow: clip }
.gridline { border-left: 1px solid var(--border); opacity: 0.6 }
.recess { background: var(--hatch-recess); text-align: center }
.recess span { color: var(--muted-foreground); font-style: italic; line-height: 3.4rem }
@container (width < 44px) { .recess span { display: none } }

/* The agenda */
.agenda-lane { height: 3.4rem }
.sitting { top: 4px; bottom: 4px }
.sitting-label {
  display: block;
  width: calc(100% - 1px);
  height: 100%;
  padding: 2px min(6px, 12cqw);
  overflow: hidden;
  border-top: 3px solid var(--ink);
  border-radius: 2px 2px 4px 4px;
  background: var(--tint);
  color: var(--ink);
  font-size: inherit;
  line-height: 1.3;
  text-align: start;
  outline-offset: -2px;
}
.sitting-label:hover { background: color-mix(in oklab, var(--tint) 85%, var(--ink)) }
.sitting-label[aria-pressed=true] { background: var(--ink); color: var(--sheet) }
.selected-band { background: color-mix(in oklab, var(--tint) 45%, transparent) }
.sitting-label b { display: block; font-size: 0.9rem }
.sitting-label span { display: block; overflow: hidden; text-overflow: ellipsis; white-space: nowrap }
.sitting-label .several { overflow: hidden; text-overflow: ellipsis; white-space: nowrap }
.sitting-label i { font-style: normal }
@container (width < 130px) { .sitting-label i { display: none } }
@container (width < 36px) { .sitting-label span { display: none } }
@container (width < 21px) { .sitting-label .long { display: none } }
@container (width < 11px) { .sitting-label b { display: none } }

/* Attendance against the quorum */
.quorum-lane { height: 6.5rem }
.quorum-label::after { content: ""; display: inline-block; width: 1.5rem; margin: 0 0 0.25em 0.4rem; border-top: 1.5px dashed var(--foreground) }
.quorum-line { position: absolute; inset-inline: 0; border-top: 1.5px dashed var(--foreground); opacity: 0.75 }
.step { display: flex; flex-direction: column; justify-content: end; min-width: 0 }
.step-aside { background: var(--hatch-aside) }
.step-eligible {
  display: flex;
  align-items: end;
  justify-content: center;
  overflow: hidden;
  background: var(--eligible-soft);
  box-shadow: inset 0 2px var(--eligible);
  color: var(--eligible);
  font-weight: 600;
}
.step-eligible.low { position: relative; overflow-y: visible; overflow-x: clip }
.step-eligible.low span { position: absolute; bottom: 100%; z-index: 1; padding-inline: 2px; border-radius: 3px; background: var(--sheet); line-height: 1.25 }
.step.short { --eligible: var(--alarm); --eligible-soft: var(--alarm-soft) }
.step.idle { opacity: 0.45 }
@container (width < 14px) { .step-eligible span { visibility: hidden } }

/* Motions and votes */
.motion-lane { --level: 1.15rem; height: calc((var(--deepest) + 1) * (var(--level) + 3px) + 10px); border-bottom: 0 }
.proposal {
  top: calc(5px + var(--depth) * var(--level));
  bottom: calc(2px + var(--depth) * 3px);
  border-radius: 4px;
  background: var(--tint);
  box-shadow: inset 0 0 0 1px var(--ink);
  color: var(--ink);
}
.proposal.amendment { background: color-mix(in oklab, var(--sheet) 70%, var(--tint)) }
.proposal.fallen { outline: 1px dashed var(--ink); outline-offset: -1px; box-shadow: none }
.proposal p, .speech p { margin: 0; padding: 0 4px; overflow: hidden; font-size: 0.7rem; text-overflow: ellipsis; white-space: nowrap }
.proposal p { line-height: var(--level) }
@container (width < 28px) { .proposal p { display: none } }

.vote-lane { height: 2.5rem }
.vote-lane .pin { border-left: 1px solid var(--input); bottom: 50% }
.vote-lane .pin.lower { bottom: 20% }
.vote-lane .pin:not(.lower, .flagged) { z-index: 1 }
.vote-lane .pin.flagged { z-index: 2; border-color: var(--alarm) }
.vote-mark {
  position: absolute;
  top: 3px;
  left: -0.5px;
  display: grid;
  place-items: center;
  width: 17px;
  height: 17px;
  padding: 0;
  translate: -50%;
  border: 1px solid var(--foreground);
  border-radius: 50%;
  background: var(--sheet);
}
.vote-mark svg { width: 11px; height: 11px; stroke-width: 3 }
.vote-mark[data-result=carried] { background: var(--foreground); color: var(--sheet) }
.lower .vote-mark { top: 20px }
.flagged .vote-mark { border-color: var(--alarm); background: var(--alarm); color: var(--sheet); box-shadow: 0 0 0 3px var(--alarm-soft) }
.flagged .vote-mark svg { fill: currentColor }

/* People */
.lanes > .people { display: flex; flex: 1 0 auto; flex-direction: column; padding: 4px 0; border-bottom: 1px solid var(--border) }
.person { flex: 1 0 1.15rem; max-height: 2.1rem; border: 0 }
.person .lane-name { overflow: hidden; font-weight: 400; text-overflow: ellipsis; white-space: nowrap }
.person.other .lane-name { color: var(--muted-foreground); font-style: italic }
.person:not(.other) + .other { margin-top: 6px }
.stay, .speech { top: 2px; bottom: 2px }
[data-standing=eligible] { background: var(--eligible-soft) }
[data-standing=aside_in_room] { background: var(--hatch-aside) }
[data-standing=aside_outside] { outline: 1px dashed var(--aside); outline-offset: -1px }
.speech { border-radius: 2px; background: var(--ink); color: var(--sheet) }
.speech p { position: relative; top: 50%; translate: 0 -50%; line-height: 1.2 }
@container (width < 48px) { .speech p { display: none } }
.interest { top: 50%; width: 8px; height: 8px; translate: -50% -50%; rotate: 45deg; background: var(--aside); box-shadow: 0 0 0 1px var(--sheet) }
