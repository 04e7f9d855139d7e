@import "stet/look";

@palette { color: #2f6f4f; gray: warm }

:root {
  --font-heading: "Iowan Old Style", "Palatino Linotype", Palatino, Georgia, serif;
  --radius: 10px;
  --paper: light-dark(#f8f3e4, #1b211d);
  --sheet: light-dark(#fffdf6, #252d27);
  --rule: light-dark(#ebe3cc, #39443b);
  --ink: #33302a;
  --turtle: #2c7a4b;
  --wrong: #c62f3b;

  /* The room for the map's letters and digits. */
  --margin: 1.3rem;
}

/* Whatever belongs to a goose takes its colors from these. */
.saffron { --goose: #f7a416; --goose-dark: #9a5a00; --on-goose: #3d2500 }
.indigo { --goose: #5145cd; --goose-dark: #2d2585; --on-goose: #fff }

html, body { background: var(--paper) }

.page {
  --board: min(100dvh - 6rem, 58vw, 54rem);

  max-width: calc(var(--board) + 36rem);
  margin: 0 auto;
  padding: 0 1.25rem 1rem;
}

main { display: grid; grid-template: var(--board) / var(--board) minmax(0, 1fr); gap: 1.5rem }

.panel { display: flex; flex-direction: column; gap: 0.7rem; padding-top: var(--margin) }

.log {
  flex: 1;
  min-height: 0;
  overflow-y: auto;
  border: 1px solid var(--rule);
  border-radius: var(--radius);
  background: var(--sheet);
  font-size: 0.92rem;
}

/* These turn an arrow that points north. */
.east { rotate: 90deg }
.south { rotate: 180deg }
.west { rotate: 270deg }

@keyframes appear {
  from { opacity: 0 }
}
