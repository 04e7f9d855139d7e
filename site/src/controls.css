.controls { display: flex; flex-wrap: wrap; align-items: center; gap: 0.4rem }
.tally { flex: 1; margin: 0; color: var(--muted-foreground); font-size: 0.85rem; text-align: right }

@media (width < 56rem) {
  .controls { gap: 0.25rem }
  button { padding-inline: 0.55rem; font-size: 0.85rem }
  .tally { font-size: 0.72rem; line-height: 1.15 }
}

/* Where the panel is narrow, each button's word goes under its icon. */
@container (width < 31.5rem) {
  .controls { gap: 0.25rem }
  button { min-height: 2.75rem; padding-block: 0 }
  button:not(.icon) { flex-direction: column; gap: 0.1rem; min-width: 2.75rem; padding-inline: 0.35rem; font-size: 0.75rem; line-height: 1.1 }
  .tally { font-size: 0.72rem; line-height: 1.15; text-wrap: balance }
}

@container (width < 21rem) {
  .tally { flex-basis: 100%; order: 1 }
}

@media (orientation: portrait) and (height < 50rem) {
  button { min-height: 2.5rem; padding-block: 0 }
  .tally { text-wrap: balance }
}
