.narrator { display: flex; align-items: center; gap: 0.9rem }

svg { flex: none; width: 5.6rem; height: auto; overflow: visible }

p {
  position: relative;
  display: flex;
  flex: 1;
  align-items: center;
  min-height: 5.4rem;
  margin: 0;
  padding: 0.5rem 1rem;
  border: 1.5px solid var(--edge, var(--primary-text));
  border-radius: 1rem;
  background: var(--sheet);
  font: 1.1rem / 1.3 var(--font-heading);
}

/* This is the bubble's tail. */
p::before {
  content: "";
  position: absolute;
  top: calc(50% - 0.9rem);
  left: calc(-0.4rem - 1px);
  width: 0.8rem;
  height: 0.8rem;
  border: inherit;
  border-top-color: transparent;
  border-right-color: transparent;
  background: inherit;
  rotate: 45deg;
}

.cross { --edge: var(--wrong) }

path, ellipse { stroke: var(--ink); stroke-width: 1.6; stroke-linecap: round; stroke-linejoin: round }

.bark { stroke-width: 8 }
.wood { stroke: var(--stick); stroke-width: 5 }
.skin { fill: var(--turtle-skin) }
.shell { fill: var(--turtle) }
.belly { fill: #f4e3a1 }
.seams { fill: none; stroke: #c9b063 }
.cheeks { stroke: #f0a98b; stroke-width: 5 }
.eyes { stroke-width: 4.5 }
.line { fill: none; stroke-width: 2 }
.mouth { fill: #a5443f }

@media (prefers-reduced-motion: no-preference) {
  .hanging { transform-origin: 48px 8px; animation: sway 2.4s ease-in-out infinite alternate }
  .cross .hanging { animation: sway 0.12s ease-in-out 6 alternate }
}

@keyframes sway {
  from { transform: skewX(-3deg) }
  to { transform: skewX(3deg) }
}

/* In a narrow window he is smaller, so that a long speech leaves the commentary its height. */
@media (width < 60rem) {
  .narrator { gap: 0.6rem }
  svg { width: 3.5rem }
  p { min-height: 3.9rem; padding: 0.2rem 0.6rem; font-size: 0.92rem; line-height: 1.2 }
}
