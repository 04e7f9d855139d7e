.targets {
  position: absolute;
  inset: 0;
  display: grid;
  grid-template: repeat(10, 10%) / repeat(10, 10%);
  outline: none;
  container-type: size;
}

.target {
  position: relative;
  min-width: 0;
  min-height: 0;
  padding: 0;
  cursor: pointer;
  touch-action: manipulation;
}

/* The ring is a little smaller than its square, and the whole square takes the click. */
.target::before {
  content: "";
  position: absolute;
  inset: 5%;
  border: max(0.45cqw, 2px) solid var(--flier);
  border-radius: 28%;
  box-shadow: 0 0 0 0.25cqw #fff, inset 0 0 0 0.25cqw #fff;
}

/* The preview draws its own rings. */
.target.aimed:not(.crossed)::before { visibility: hidden }
.trying .target:not(.aimed) { opacity: 0.45 }
.target.crossed { cursor: default }
.target.crossed::before { border: 0.3cqw dashed #77725f; background: rgb(250 248 235 / 0.3); box-shadow: none }

.mark {
  position: absolute;
  top: 14%;
  left: 86%;
  translate: -50% -50%;
  display: grid;
  place-items: center;
  width: max(3.3cqw, 14px);
  height: max(3.3cqw, 14px);
  border-radius: 50%;
  background: var(--flier);
  box-shadow: 0 0 0 0.25cqw #fff;
  color: var(--on-flier);
}

/* A glide's arrow is on the side that's furthest from the goose. */
.mark.north, .mark.behind.south { top: 10%; left: 50% }
.mark.east, .mark.behind.west { top: 50%; left: 90% }
.mark.south, .mark.behind.north { top: 90%; left: 50% }
.mark.west, .mark.behind.east { top: 50%; left: 10% }

.mark :global(svg) { width: 72%; height: 72%; stroke-width: 3.2 }
.mark.cross { top: 50%; left: 50%; opacity: 0.85; background: var(--crossed); color: #fff }

@media (prefers-reduced-motion: no-preference) {
  .target { animation: appear 0.25s 0.25s backwards }
}
