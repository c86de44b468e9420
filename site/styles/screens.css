/* The screens besides the timeline, and the list of checks that they share with it. */
.nothing-yet { display: grid; place-content: center; justify-items: center; gap: 0.75rem; height: 100%; padding: 2rem; text-align: center }
.nothing-yet h2 { font-size: 1.4rem }
.nothing-yet .row { justify-content: center }

.notes-screen { display: grid; grid-template: 100% / minmax(0, 1fr) 390px; height: 100% }
.notes-screen > aside { padding: 0 1.1rem 1.5rem; overflow-y: auto; border-left: 1px solid var(--border) }
.notes-screen h2 { margin: 1rem 0 0.5rem; font-size: 1.1rem }

.editor { display: flex; flex-direction: column; min-height: 0; padding: 0 1.25rem 1rem }
.notes-box { --code-min-height: 100cqh; --code-max-height: none; flex: 1; min-height: 0; container-type: size; overflow-y: auto; border: 1px solid var(--input); border-radius: var(--radius) }
.notes-box:focus-within { border-color: var(--ring); box-shadow: 0 0 0 1px var(--ring) }
.notes-box > * { border: 0; outline: none }
.editor > header { display: flex; align-items: center; flex-wrap: wrap; gap: 0.25rem; padding-block: 0.6rem }
.editor > header p { margin: 0 auto 0 0; color: var(--muted-foreground) }

.guide { display: block; margin: 0 }
.guide pre { margin: 0; padding: 0.4rem 0.6rem; color: var(--foreground); font-size: 0.75rem; font-weight: 400; line-height: 1.45; white-space: pre-wrap }
.guide dd { margin: 0.3rem 0 0.9rem; color: var(--muted-foreground); font-size: 0.8rem }
.guide dd:has(ul) { color: var(--foreground) }
.guide ul { margin: 0; padding-left: 1.1rem; color: var(--muted-foreground); list-style: disc }
.guide li { margin: 0.25rem 0 0 }

.checks { margin: 0; padding: 0; list-style: none }
.checks li { margin: 0 0 0.5rem; padding: 0.5rem 0.7rem; border-radius: 6px; background: var(--secondary); font-size: 0.8rem }
.checks [data-kind=flagged_vote] { background: var(--alarm-soft) }
.checks [data-kind=flagged_vote] b { color: var(--alarm) }
.checks [data-kind=bad_line] { background: var(--aside-soft) }
.checks p { margin: 0.15rem 0 0; overflow-wrap: anywhere }
.check-heading { display: flex; gap: 0.9rem }
.check-heading b { margin-right: auto }
.check-heading button { font-size: inherit }
.all-clear { display: flex; align-items: center; gap: 0.4rem; margin: 0; color: var(--eligible) }
.badge { font-family: var(--font-sans) }
