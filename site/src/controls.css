.controls { display: flex; align-items: center; gap: 0.4rem }
.tally { margin: 0 0 0 auto; color: var(--muted-foreground); font-size: 0.85rem; text-align: right }
