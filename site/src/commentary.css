section {
  flex: 1 1 0;
  min-height: 7.5rem;
  overflow-y: auto;
  border: 1px solid var(--rule);
  border-radius: var(--radius);
  background: var(--sheet);
  font-size: 0.92rem;
}

.beats { margin: 0; padding: 0; list-style: none }

.beat {
  position: relative;
  display: flex;
  align-items: center;
  gap: 0.65rem;
  margin: 0;
  padding: 0.4rem 0.7rem;
  border-bottom: 1px solid var(--rule);
}

.count {
  display: grid;
  place-items: center;
  flex: none;
  width: 1.7rem;
  height: 1.7rem;
  border: 1.5px solid var(--rule);
  border-radius: 50%;
  font-size: 0.8rem;
  font-weight: 700;
}

.said { display: flex; flex: 1; flex-wrap: wrap; align-items: center; gap: 0.3rem 0.75rem }
.remark { display: inline-flex; align-items: center; gap: 0.35rem; font-weight: 550 }
.aside { color: var(--muted-foreground); font: italic 0.95em var(--font-heading) }

.clearing {
  display: inline-flex;
  align-items: center;
  gap: 0.25rem;
  padding: 0.1rem 0.5rem;
  border-radius: 1rem;
  background: var(--turtle);
  color: #fff;
  font-size: 0.85em;
  font-weight: 700;
}

.sign {
  display: grid;
  place-items: center;
  flex: none;
  width: 1.6em;
  height: 1.6em;
  border-radius: 20%;
  background: var(--rule);
}

/* A sign that's about one flier has the ring that the map gives them. */
.whose { margin-inline: 2px; border-radius: 24%; box-shadow: 0 0 0 2px var(--flier) }

.flown .count { border-color: var(--turtle); background: var(--turtle); color: #fff }
.beat[aria-current] { background: light-dark(#fdf0c4, #45432a) }
.beat[aria-current]:not(.flown) .count { border-color: var(--foreground) }

/* A step back has to fit part of two rows. */
.due { --due: light-dark(#f9dc7d, #6b6126); border-radius: 0.3rem; background: var(--due); box-shadow: 0 0 0 2px var(--due) }
.broken { color: light-dark(var(--wrong), #ff9d9d); text-decoration: underline wavy; text-underline-offset: 0.25em }

/* The button's reach is stretched over its whole row. */
.pins::after { content: ""; position: absolute; inset: 0 }
.pins.later { opacity: 0.5 }
.pins { display: flex; flex: none; gap: 0.2rem; width: auto; padding: 0; cursor: pointer; font-size: 0.78rem; font-weight: 700; text-align: center }

.pins span {
  width: 2.2rem;
  padding: 0.1rem 0;
  border-radius: 1rem;
  background: var(--flier);
  color: var(--on-flier);
}

@media (prefers-reduced-motion: no-preference) {
  section { scroll-behavior: smooth }
}

/* On a phone, an aside shows only where there's no remark. */
@media (width < 34rem) {
  section { font-size: 0.85rem }
  .beat { gap: 0.5rem; padding: 0.3rem 0.5rem }
  .remark + .aside { display: none }
}
