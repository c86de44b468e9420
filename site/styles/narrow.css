/* On a phone everything is in one column, and the whole page scrolls. */
@media screen and (width < 860px) {
  .app { height: auto; min-height: 100dvh }
  .masthead { gap: 0.4rem 1rem; padding: 0.6rem 0.75rem 0 }
  .masthead hgroup { flex-basis: 100% }
  .masthead > [role=tablist] { order: 1; flex: 1 1 14rem }
  .masthead-tools { flex-wrap: wrap; justify-content: start; gap: 0.35rem; font-size: 0.85rem }
  .masthead-tools button { padding-inline: 0.6rem; font-size: inherit }
  .quorum-field input { width: 3.2rem; padding-inline: 0.4rem }

  .timeline { --gutter: 4.7rem; height: auto }
  .scroller { flex: none; overflow: visible }
  .toolbar { flex-wrap: wrap; padding-left: 0.5rem }
  .in-view { flex: 1; padding: 0 }
  .overview { order: 1; flex-basis: 100% }
  .lane-name { padding: 0 0.2rem 0 0.5rem; font-size: 0.7rem }
  .given-names, .quorum-label::after { display: none }
  .lanes > .written-out { position: relative }
  .legend { padding-inline: 0.5rem }

  .side-panel { height: auto; overflow: visible; border-top: 1px solid var(--border) }
  .latest-note { --spare: 2lh; --most-kept: 20lh }
  .details { flex: none; min-height: 60dvh; overflow: visible }
  .item-panel h2 { scroll-margin-block: 3rem 55dvh }

  .notes-screen, .minutes-screen { grid-template: none / minmax(0, 1fr); height: auto }
  .notes-screen > aside { border: 0 }
  .editor { height: 70dvh; padding-inline: 0.75rem }
  .minutes-screen { padding-inline: 0.75rem }
}
