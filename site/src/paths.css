path { fill: none; stroke-linecap: round }

.casing { fill: none; stroke: #fff; stroke-width: 8 }
.leg { stroke: var(--flier); stroke-width: 4.5 }
.start { fill: #fff; stroke: var(--flier); stroke-width: 4 }
.pin circle { fill: var(--flier); stroke: #fff; stroke-width: 2 }
.pin text { fill: var(--on-flier); font-size: 12px; font-weight: 700; text-anchor: middle }
.later { opacity: 0.35 }

.older .casing { stroke-width: 4; opacity: 0.45 }
.older .leg { stroke-width: 2.2; opacity: 0.8 }
.older circle, .start.older { stroke-width: 1.2 }
.older.pin text { fill: var(--flier-dark); stroke: #fff; stroke-width: 2.5; stroke-linejoin: round; paint-order: stroke; font-size: 11px }

.arc { stroke: var(--flier-dark); stroke-width: 2.6; stroke-dasharray: 0 7; opacity: 0.75 }

.ring { fill: none; stroke: var(--flier); stroke-width: 4.5 }
.pole { stroke: var(--ink); stroke-width: 2; stroke-dasharray: 5 6 }
.preview path.casing { stroke-width: 5; opacity: 0.7 }
.refused .ring, .refused .pole { stroke: var(--wrong) }

.bar { stroke: #8a5c33; stroke-width: 4.5 }
.candidate circle { fill: var(--flier); stroke: #fff; stroke-width: 2.5 }
.ruled-out { opacity: 0.65 }
.ruled-out .casing { stroke-width: 5 }
.ruled-out .bar { stroke: var(--crossed); stroke-width: 2; stroke-dasharray: 5 6 }
.ruled-out circle { fill: var(--crossed); stroke: var(--flier) }
.strike { stroke: #fff; stroke-width: 2.5 }

/* On a small map they'd otherwise be too fine to follow. */
@media (width < 34rem) {
  .older .leg { stroke-width: 2.8 }
  .older.pin text { font-size: 14px }
}

@media (prefers-reduced-motion: no-preference) {
  .arc { animation: appear 0.25s 0.25s backwards }
}
