.spot, .spot[aria-pressed] {
  position: relative;
  min-width: 0;
  min-height: 0;
  padding: 0;
  background: none;
  cursor: pointer;
  touch-action: manipulation;
}

.spot::before { content: ""; position: absolute; inset: 5%; border-radius: 28% }

.spot:focus-visible::before { border: max(0.45cqw, 2px) dashed var(--flier-dark) }

@media (hover: hover) {
  .spot:hover::before { border: max(0.45cqw, 2px) dashed var(--flier-dark) }
}

.spot[aria-pressed="true"]::before {
  border: max(0.7cqw, 3px) solid var(--flier);
  background: color-mix(in srgb, var(--flier) 25%, transparent);
  box-shadow: 0 0 0 0.25cqw #fff;
}

/* She stands at the corner, so that the ground still shows. */
span {
  position: absolute;
  top: 10%;
  left: 90%;
  z-index: 1;
  translate: -50% -50%;
  display: grid;
  place-items: center;
  width: max(4.4cqw, 17px);
  height: max(4.4cqw, 17px);
  border-radius: 50%;
  background: var(--flier);
  box-shadow: 0 0 0 0.25cqw #fff;
  color: var(--on-flier);
  pointer-events: none;
}

span :global(svg) { width: 72%; height: 72% }
