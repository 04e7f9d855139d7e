.readout { display: flex; align-items: center; gap: 0.25rem; height: var(--strip-height); container-type: inline-size }

[role="img"] {
  display: flex;
  flex: none;
  align-items: center;
  gap: 0.3rem;
  padding: 0.2rem 0.4rem 0.2rem 0.25rem;
  border-radius: 0.55rem;
  background: var(--flier);
  color: var(--on-flier);
  font-size: 1.05rem;
}

[role="img"] span { font-size: 0.85rem; font-weight: 700; line-height: 1.1 }
[role="img"] .fog { display: grid; place-items: center; width: 1.6em; height: 1.6em; font-size: 1em }
small { display: block; color: inherit; font-size: 0.66rem; font-weight: 500; line-height: 1.1 }

p { margin: 0 0 0 0.4rem; color: var(--muted-foreground); font-size: 0.82rem; line-height: 1.2 }
.choices { display: flex; gap: 0.3rem; margin-left: auto }

.for-touch { display: none }

@media (hover: none) {
  .for-mouse { display: none }
  .for-touch { display: block }
}

/* In a narrow panel, the fliers make room for a finger's two buttons. */
@container (width < 26rem) {
  [role="img"] { gap: 0.2rem; padding: 0.25rem 0.25rem 0.25rem 0.2rem; font-size: 0.85rem }
  small { font-size: 0.6rem }
  button { padding-inline: 0.55rem; font-size: 0.85rem }
}

/* Below the narrowest phone's width, their names go too. */
@container (width < 21rem) {
  small { display: none }
}
