.help { width: min(40rem, 100vw - 1.5rem); max-width: none; background: var(--sheet) }

h2 { font: 700 1.6rem var(--font-heading); outline: none }
p, li, figcaption { color: var(--foreground); font-size: 0.93rem; line-height: 1.4 }
ul { display: grid; gap: 0.3rem; margin: 0; padding-left: 1.1rem }

.examples { display: grid; grid-template-columns: 1fr 1fr; gap: 1rem }

figure { margin: 0 }
figcaption { margin-top: 0.4rem }
svg { display: block; width: 100%; height: auto; overflow: visible }
rect { fill: var(--meadow) }
rect.mown { fill: #d3e0a3 }

h3 { margin: 1rem 0 0.5rem; font: 700 1.2rem var(--font-heading) }
.fog { display: grid; grid-template-columns: repeat(auto-fit, minmax(14rem, 1fr)); align-items: start; gap: 1rem }
.arrow { fill: none; stroke: var(--flier-dark); stroke-width: 5; stroke-linecap: round; stroke-linejoin: round }
