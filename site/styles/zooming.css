/* The toolbar above the lanes, the notes that zooming reaches, and the key below them. */
.toolbar { display: flex; align-items: center; padding: 0.35rem 0.5rem 0.35rem 0; border-bottom: 1px solid var(--border) }
.in-view { flex: none; width: var(--gutter); padding-left: 1.25rem; font-size: 0.8rem; font-variant-numeric: tabular-nums; font-weight: 600 }
.zoom-buttons { display: flex; margin-left: 0.75rem }

.overview { position: relative; flex: 1; height: 1.4rem; cursor: ew-resize; touch-action: none }
.overview > * { position: absolute }
.overview-item { top: 35%; bottom: 35%; border-right: 1px solid var(--sheet); background: var(--ink); opacity: 0.65 }
.overview-window { inset-block: 0; min-width: 5px; border: 1.5px solid var(--foreground); border-radius: 4px }

.notes-lane { height: 2.5rem }
.note-tick { top: 0.7rem; bottom: 0.7rem; border-left: 1px solid var(--input) }
.read-notes { position: absolute; z-index: 1; box-shadow: 0 0 0 1px var(--border); top: 50%; left: 50%; translate: -50% -50%; background: var(--sheet); font-size: inherit; white-space: nowrap }

.lanes > .written-out {
  position: sticky;
  bottom: 0;
  z-index: 3;
  flex: 3 0 11.5rem;
  border-top: 1px solid var(--border);
  background: var(--paper);
  box-shadow: 0 -6px 12px -8px #0004;
}
.written-out .lane-name { align-self: start; padding-top: 0.5rem }
.note-column { overflow-y: auto; border-left: 1px solid var(--border); scrollbar-width: thin; touch-action: pan-y }
.note-column ol { margin: 0; padding: 0.3rem 0; list-style: none }
.note-column li { margin: 0 }
.note-column button { display: block; width: 100%; padding: 0.15rem 0.5rem; font-size: inherit; line-height: 1.3; text-align: start; overflow-wrap: anywhere; outline-offset: -2px }
.note-column [aria-current=true] { background: var(--tint) }
.note-column time { color: var(--ink); font-weight: 700 }

.legend {
  display: flex;
  flex-wrap: wrap;
  gap: 0.15rem 1rem;
  margin: 0;
  padding: 0.4rem 1.25rem;
  border-top: 1px solid var(--border);
  color: var(--muted-foreground);
  font-size: 0.75rem;
  list-style: none;
}
.legend li { display: flex; align-items: center; gap: 0.35rem; margin: 0 }
.legend i { width: 1.1rem; height: 0.7rem }
.key-speech { border-radius: 2px; background: light-dark(#2d5a92, #94c1fb) }
.legend .key-interest { width: 8px; height: 8px; rotate: 45deg; background: var(--aside) }
.key-recess { background: var(--hatch-recess); box-shadow: inset 0 0 0 1px var(--border) }
.key-short { background: var(--alarm-soft); box-shadow: inset 0 2px var(--alarm) }
.legend .key-vote { display: grid; place-items: center; width: 15px; height: 15px; border: 1px solid var(--foreground); border-radius: 50%; color: var(--foreground) }
.legend .key-vote.carried { background: var(--foreground); color: var(--sheet) }
.key-vote svg { width: 10px; height: 10px; stroke-width: 3 }
.legend li > svg { width: 0.8rem; height: 0.8rem; fill: currentColor; color: var(--alarm) }

.help ul { margin: 0.75rem 0; padding-left: 1.2rem }
.help footer { margin-top: 0.75rem; text-align: end }
