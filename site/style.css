@import "stet/look";
@import "./small-phone.css";

@palette { color: #2f6f4f; gray: warm }

:root {
  --font-heading: "Iowan Old Style", "Palatino Linotype", Palatino, Georgia, serif;
  --radius: 10px;
  --paper: light-dark(#f8f3e4, #1b211d);
  --sheet: light-dark(#fffdf6, #252d27);
  --rule: light-dark(#ebe3cc, #39443b);
  --secondary: var(--rule);
  --accent: var(--rule);
  --ink: #33302a;
  --wrong: #c62f3b;
  --crossed: #5f5b4d;
  --meadow: #e2ebbb;

  /* The turtle and the stick are drawn on the map, and again beside his speech. */
  --turtle: #2c7a4b;
  --turtle-skin: #b9d96b;
  --stick: #b07c4b;

  /* The room for the map's letters and digits. */
  --margin: 1.3rem;

  /* The height of a row of buttons in the panel. */
  --strip-height: 2.75rem;
}

/* Whatever belongs to a flier takes its colors from these. */
.saffron { --flier: #f7a416; --flier-dark: #9a5a00; --on-flier: #3d2500 }
.indigo { --flier: #5145cd; --flier-dark: #2d2585; --on-flier: #fff }
.turtle { --flier: var(--turtle); --on-flier: #fff }

html, body { background: var(--paper) }

.page {
  --board: min(max(100dvh - 6rem, 20rem), 54vw, 54rem);

  display: flex;
  flex-direction: column;
  max-width: calc(var(--board) + 36rem);

  /* The panel is as tall as the map would be in a wide window, and the commentary takes it up. */
  min-height: calc(min(100dvh, 60rem) - 0.75rem);
  margin: 0 auto;
  padding: 0 1.25rem 1rem;
}

/* The map gives way, so that the panel is never narrower than on a phone, where its buttons just fit. */
main {
  display: grid;
  flex: 1;
  grid-template: minmax(var(--board), auto) / minmax(0, var(--board)) minmax(21.5rem, 1fr);
  gap: 1.5rem;
}

.panel { display: flex; flex-direction: column; gap: 0.7rem; padding-top: var(--margin); container-type: inline-size }
.clues { display: flex; flex: 1; flex-direction: column; gap: 0.4rem }

/* A narrow window has no room for wide margins. */
@media (width < 56rem) {
  .page { padding-inline: 0.5rem }
  main { gap: 0.75rem }
}

/* On a narrow screen the map goes on top, and the commentary gets whatever height is left. */
@media (orientation: portrait) and (width < 64rem), (width < 42rem) {
  :root { --margin: 1rem }

  .page {
    --board: min(100%, max(58dvh, 24rem));

    max-width: 44rem;
    min-height: 100dvh;
    padding: 0 0.5rem 0.5rem;
  }

  main { grid-template: auto 1fr / minmax(0, 1fr); gap: 0.5rem }
  .board { justify-self: center; width: var(--board); padding-right: 0.25rem }
  .panel { gap: 0.4rem; padding-top: 0 }
  .readout, .finale { order: -1 }

  /* There's no height to spare, so a Fog's buttons stand beside the commentary. */
  .clues { flex-direction: row; gap: 0.25rem }
  .clues .ends { flex: none; flex-direction: column; gap: 0; padding: 0; border-radius: var(--radius) }
  .ends button { flex-direction: column; gap: 0; min-height: 2.5rem; padding: 0 0.2rem; font-size: 1rem }
  .ends span { font-size: 0.62rem; line-height: 1.2 }
  #commentary { contain: size }
}

@keyframes appear {
  from { opacity: 0 }
}
