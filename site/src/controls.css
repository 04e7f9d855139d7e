.controls { display: flex; flex-wrap: wrap; align-items: center; gap: 0.25rem }
.tally { flex: 1; margin: 0; color: var(--muted-foreground); font-size: 0.72rem; line-height: 1.15; text-align: right }

/* The row is tight, unless both the window and the panel are wide. */
@media (width >= 56rem) {
  @container (width >= 31.5rem) {
    .controls { gap: 0.4rem }
    .tally { font-size: 0.85rem; line-height: inherit }
  }
}

/* In a narrow window, the buttons are smaller. */
@media (width < 56rem) {
  button { padding-inline: 0.55rem; font-size: 0.85rem }
}

/* In a narrow panel, each button's word goes under its icon. */
@container (width < 31.5rem) {
  button { min-height: var(--strip-height); padding-block: 0 }
  button:not(.icon) { flex-direction: column; gap: 0.1rem; min-width: 2.75rem; padding-inline: 0.35rem; font-size: 0.75rem; line-height: 1.1 }
  .tally { text-wrap: balance }
}

/* Below the narrowest phone's width, the tally gets a line of its own. */
@container (width < 21rem) {
  .tally { flex-basis: 100%; order: 1 }
}
