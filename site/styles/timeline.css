/* Lanes, and the bars and pins that are placed along them. */
.timeline { --gutter: 8.5rem; display: flex; flex-direction: column; height: 100%; background: var(--sheet) }
.lanes { position: relative; isolation: isolate; font-size: 0.75rem; user-select: none }

.lane { display: grid; grid-template-columns: var(--gutter) 1fr; border-bottom: 1px solid var(--border) }
.lane-name { align-self: center; padding: 0 0.5rem 0 1.25rem; font-weight: 600 }
.lane-name small { display: block; color: var(--muted-foreground); font-size: inherit; font-weight: 400 }
.track { position: relative; overflow: clip }
.bar { position: absolute; top: 0; bottom: 0; min-width: 2px; container-type: inline-size }
.pin { position: absolute; top: 0; bottom: 0 }

.axis { height: 1.6rem; color: var(--muted-foreground); font-variant-numeric: tabular-nums }
.axis .pin { translate: -50%; line-height: 1.6rem }

.backdrop { position: absolute; inset: 1.6rem 0 0 var(--gutter); z-index: -1; overflow: clip }
.gridline { border-left: 1px solid var(--border); opacity: 0.6 }
.recess { background: var(--hatch-recess); text-align: center }
.recess span { color: var(--muted-foreground); font-style: italic; line-height: 3.4rem }
@container (width < 44px) { .recess span { display: none } }

/* The agenda */
.agenda-lane { height: 3.4rem }
.sitting { top: 4px; bottom: 4px }
.sitting-label {
  display: block;
  width: calc(100% - 1px);
  height: 100%;
  padding: 2px min(6px, 12cqw);
  overflow: hidden;
  border-top: 3px solid var(--ink);
  border-radius: 2px 2px 4px 4px;
  background: var(--tint);
  color: var(--ink);
  line-height: 1.3;
}
.sitting-label b { display: block; font-size: 0.9rem }
.sitting-label span { display: block; overflow: hidden; text-overflow: ellipsis; white-space: nowrap }
@container (width < 36px) { .sitting-label span { display: none } }
@container (width < 11px) { .sitting-label b { display: none } }

/* Attendance against the quorum */
.quorum-lane { height: 6.5rem }
.quorum-label::after { content: ""; display: inline-block; width: 1.5rem; margin: 0 0 0.25em 0.4rem; border-top: 1.5px dashed var(--foreground) }
.quorum-line { position: absolute; inset-inline: 0; border-top: 1.5px dashed var(--foreground); opacity: 0.75 }
.step { display: flex; flex-direction: column; justify-content: end; min-width: 0 }
.step-aside { background: var(--hatch-aside) }
.step-eligible {
  display: flex;
  align-items: end;
  justify-content: center;
  overflow: hidden;
  background: var(--eligible-soft);
  box-shadow: inset 0 2px var(--eligible);
  color: var(--eligible);
  font-weight: 600;
}
.step.short { --eligible: var(--alarm); --eligible-soft: var(--alarm-soft) }
.step.idle { opacity: 0.45 }
@container (width < 14px) { .step-eligible span { visibility: hidden } }
