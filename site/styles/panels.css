/* The panel beside the timeline. */
.side-panel { display: flex; flex-direction: column; height: 100%; overflow-y: auto }
.details { flex: 1; min-height: 9rem; padding: 0.75rem 1.1rem 1.5rem; overflow-y: auto }
.details > [role=tabpanel] { margin: 0; padding: 0 }
.side-panel > [role=tablist] { flex: none; padding-inline: 1.1rem }
.hint { margin: 0.75rem 0 0.4rem; color: var(--muted-foreground); font-size: 0.8rem }

.figures { display: flex; flex-wrap: wrap; justify-content: space-between; gap: 0.5rem 1rem; margin: 0 }
.figures dt { color: var(--muted-foreground); font-size: 0.75rem; font-weight: 400 }
.figures dd { margin: 0; font-family: var(--font-heading); font-size: 1.15rem; font-weight: 700; white-space: nowrap }

.agenda-tree { margin-inline: -0.5rem }

.item-buttons { display: flex; margin: -0.35rem -0.5rem 0.35rem }
.item-buttons .end { margin-left: auto }
.item-panel h2 { margin: 0 0 0.6rem; color: var(--ink); font-size: 1.25rem; line-height: 1.2; overflow-wrap: anywhere }
.item-panel h3 { margin: 1.1rem 0 0.4rem; font-size: 1rem }
.item-panel > header { display: flex; align-items: baseline; justify-content: space-between }

.paragraph { margin: 0; font-family: var(--font-heading); line-height: 1.5; overflow-wrap: anywhere }
.item-panel .paragraph { padding: 0.6rem 0.8rem; border: 1px solid var(--border); border-radius: 6px; background: var(--sheet); font-size: 0.9rem }

.item-panel .alert { margin: 0 0 0.5rem }

/* The speaking times fit whatever room they have: figures keep their width, bars shorten and names wrap. */
.speaking { container-type: inline-size }
.speaking table { width: 100%; min-width: 0; table-layout: auto }
.speaking td, .speaking th { height: auto; padding-block: 0.25rem; padding-left: 0; white-space: nowrap }
.speaking td:first-child { white-space: normal; overflow-wrap: anywhere }
.share { display: inline-block; width: clamp(1.5rem, 40cqw - 4.5rem, 4.5rem); vertical-align: middle }
.share i { display: block; height: 0.55rem; border-radius: 2px; background: var(--ink) }
.share-figure { display: inline-block; min-width: 1.8rem }

.proposals { margin: 0; padding: 0; list-style: none }
.proposals li { margin: 0.6rem 0 0; padding-left: 0.8rem; border-left: 2px solid var(--ink) }
.proposals .proposals li { border-color: color-mix(in oklab, var(--ink) 40%, transparent) }
.proposals p { margin: 0; font-size: 0.8rem; overflow-wrap: anywhere }
.proposals .wording { font-family: var(--font-heading); font-size: 0.95rem }
.other-vote { margin: 0.6rem 0 0; font-size: 0.8rem }
.voters { margin: 0; font-size: 0.8rem; overflow-wrap: anywhere }
.outcome { font-weight: 600 }
.flag { color: var(--alarm); font-weight: 600 }
