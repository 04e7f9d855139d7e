header { display: flex; align-items: center; gap: 0.3rem 1.5rem; min-height: 4.25rem; padding-top: 0.4rem }

.title { position: relative; display: flex; align-items: center; margin-left: var(--margin) }
h1 { margin: 0; font-size: 1.7rem; white-space: nowrap }
h1 em { color: var(--primary-text); font-weight: 400 }

/* The sign takes the title's place, so that nothing is covered, and the map doesn't move. */
h1:has(+ .unsaved) { opacity: 0 }

.unsaved {
  position: absolute;
  inset-inline: 0;
  display: flex;
  align-items: center;
  gap: 0.4rem;
  margin: 0;
  padding: 0.25rem 0.5rem;
  border-radius: 0.5rem;
  background: var(--wrong);
  color: #fff;
  font-size: 0.95rem;
  font-weight: 600;
  line-height: 1.1;
}

nav { display: flex; gap: 2px; padding: 3px; border-radius: 0.8rem; background: var(--rule) }

a {
  flex: 1;
  padding: 0.25rem 0.85rem;
  border-radius: 0.65rem;
  color: inherit;
  font-size: 0.9rem;
  font-weight: 600;
  line-height: 1.2;
  text-align: center;
  text-decoration: none;
  white-space: nowrap;
}

a:hover { background: color-mix(in srgb, var(--sheet) 50%, transparent) }
a[aria-current] { background: var(--sheet); box-shadow: 0 1px 3px rgb(0 0 0 / 0.18) }
small { display: block; font-size: 0.7rem; font-weight: 400; line-height: 1.2 }

.tools { display: flex; gap: 0.15rem; margin-left: auto }

.unfolded { display: contents }
.folded { display: none; margin-left: auto }
.menu { display: grid; gap: 0.4rem }
.menu nav { flex-wrap: wrap }
.menu a { min-width: 30% }
.menu .tools { flex-direction: column; margin: 0 }
.menu .tools button { justify-content: start }

/* Where there's less room than on a laptop, the title is smaller and the tools are icons. */
@media (width < 72rem), (height < 40rem) {
  header { column-gap: 0.75rem }
  h1 { font-size: 1.4rem }
  .unsaved { padding-block: 0.1rem; font-size: 0.75rem }

  /* The words are still there for a screen reader. */
  .unfolded .tools span { position: absolute; width: 1px; overflow: hidden; clip-path: inset(50%) }
  .tools button { padding-inline: 0.55rem }
}

/* On a narrow screen, the levels get a line of their own. */
@media (orientation: portrait) and (width < 64rem), (width < 50rem) {
  header { flex-wrap: wrap; gap: 0.1rem 0; padding: 0.2rem 0 }
  .title { margin-left: 0.25rem }
  h1 { font-size: min(1.4rem, 5.6vw) }
  .unfolded nav { order: 1; width: 100% }
  a { padding: 0.15rem 0; font-size: 0.82rem }
}
