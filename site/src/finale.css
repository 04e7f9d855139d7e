.finale { display: flex; align-items: center; gap: 0.4rem; height: var(--strip-height) }
.finale .primary { flex: 1 }

/* In a narrow panel, the three buttons need less padding to share a line. */
@container (width < 24rem) {
  .finale > * { padding-inline: 0.55rem }
}

.feathers {
  position: absolute;
  inset: 0;
  display: grid;
  place-items: center;
  overflow: hidden;
  pointer-events: none;
  container-type: size;
}

.feathers span {
  position: absolute;
  top: -8cqh;
  width: 2cqw;
  height: 6cqw;
  border: 1px solid rgb(0 0 0 / 0.3);
  border-radius: 100% 0 80% 20%;
  background: var(--flier, #fff);
}

strong {
  position: relative;
  padding: 1.5cqw 5cqw;
  border-radius: 3cqw;
  background: #fffdf6;
  box-shadow: 0 8px 30px rgb(0 0 0 / 0.3);
  color: var(--turtle);
  font: italic 700 8cqw var(--font-heading);
  opacity: 0;
}

.bubble {
  /* From the turtle's middle, that's half a square and the tail. */
  --reach: calc(5% + 0.4rem);

  position: absolute;
  width: max-content;

  /* On a small map, a long speech needs the whole width to fit in half the height. */
  max-width: clamp(60%, 18rem, 100%);
  margin: calc(-1 * var(--reach)) 0 0;
  padding: 0.3rem 0.7rem;
  border: 1.5px solid var(--ink);
  border-radius: 0.8rem;
  background: #fffdf6;
  color: var(--ink);
  font: 1rem / 1.2 var(--font-heading);
}

.bubble::after {
  content: "";
  position: absolute;
  top: 100%;
  left: var(--tail);
  width: 0.7rem;
  height: 0.7rem;
  border: inherit;
  border-top: none;
  border-left: none;
  background: inherit;
  transform: translate(-50%, -42%) rotate(45deg);
}

.below { margin-top: var(--reach) }
.below::after { top: 0; transform: translate(-50%, -58%) rotate(225deg) }

@media (prefers-reduced-motion: no-preference) {
  .feathers span { animation: drift 3s ease-in-out }
  strong { animation: cheer 2.6s 0.4s }
  .bubble { animation: appear 0.2s 0.45s backwards }
}

@keyframes drift {
  0% { transform: rotate(50deg) }
  35% { transform: translate(6cqw, 38cqh) rotate(-60deg) }
  70% { transform: translate(-4cqw, 78cqh) rotate(60deg) }
  100% { transform: translate(4cqw, 118cqh) rotate(-40deg) }
}

@keyframes cheer {
  0% { opacity: 0; scale: 0.6 }
  12%, 80% { opacity: 1; scale: 1 }
}
