/* A small phone is upright, and too short for the usual sizes. Everything round the map shrinks, so
   that the map and the clues still show together.

   A media query can't be given a name, so all such rules are here. Each selector names what's round
   its element, since it has to outweigh the sheets that come later. */
@media (orientation: portrait) and (height < 50rem) {
  body .page {
    /* This is the height of all that's round the map, and a board with squares of 26 pixels. */
    --round-the-map: 22.25rem;
    --least-board: 280px;
    --board: min(100%, max(100dvh - var(--round-the-map), var(--least-board)));

    padding-bottom: 0.25rem;
  }

  .page main { gap: 0.35rem }
  main .panel { gap: 0.25rem }

  /* The levels and the tools fold into a menu. */
  .page > header { flex-wrap: nowrap; min-height: 0; padding: 0.2rem 0 0 }
  header .unfolded { display: none }
  header .folded { display: block }
  .folded > button { min-height: 2rem; padding-block: 0; font-size: 0.85rem }
  nav a { padding-block: 0.4rem }

  .narrator svg { width: 3rem }
  .narrator p { min-height: 3.4rem; padding-block: 0.1rem; border-radius: 0.75rem; font-size: 0.85rem; line-height: 1.15 }

  #commentary { font-size: 0.8rem; line-height: 1.2 }
  .beats .beat { gap: 0.4rem; min-height: 1.9rem; padding: 0.1rem 0.4rem }
  .beat .count { width: 1.4rem; height: 1.4rem; font-size: 0.72rem }
  .beat .said { gap: 0.15rem 0.5rem }
  .beat .remark { gap: 0.25rem }
  .beat .remark > * { font-size: 0.8em }
  .beat .pins { min-height: 0; font-size: 0.72rem }
  .beat .pins span { width: 1.8rem }

  .readout, .controls { --strip-height: 2.5rem }
  .readout button, .controls button { min-height: var(--strip-height); padding-block: 0 }
  .controls .tally { text-wrap: balance }
}
