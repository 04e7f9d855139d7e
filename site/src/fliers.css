.fliers { filter: drop-shadow(2px 6px 2px rgb(30 40 10 / 0.4)); pointer-events: none }

path, ellipse { stroke: var(--ink); stroke-width: 1.3; stroke-linecap: round; stroke-linejoin: round }

.bark { fill: none; stroke-width: 7.5 }
.wood { fill: none; stroke: var(--stick); stroke-width: 5 }
.leaf { fill: #8fc24f }

.skin { fill: var(--turtle-skin) }
.shell { fill: var(--turtle) }
.plates { fill: none; stroke: #a5d99b }
.eyes { stroke-width: 2.3 }

.down { fill: #fff }
.beak { fill: #f2762e }
.collar { stroke: var(--flier); stroke-width: 3.5; stroke-linecap: butt }
.wings { fill: var(--flier) }

@media (prefers-reduced-motion: no-preference) {
  .wings { animation: flap 0.9s ease-in-out infinite alternate }
  .indigo .wings { animation-delay: -0.35s }
}

@keyframes flap {
  to { transform: scaleY(0.74) }
}
