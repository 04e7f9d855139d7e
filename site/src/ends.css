.ends { display: flex; gap: 2px; padding: 3px; border-radius: 0.8rem; background: var(--rule) }

button { flex: 1; min-height: 2rem; padding-block: 0; border: none; background: none; box-shadow: none }
button[aria-pressed="true"] { background: var(--turtle); color: #fff }

@media (orientation: portrait) and (width < 64rem), (width < 42rem) {
  .ends { flex: none; flex-direction: column; gap: 0; padding: 0; border-radius: var(--radius) }
  button { flex-direction: column; gap: 0; min-height: 2.5rem; padding: 0 0.2rem; font-size: 1rem }
  span { font-size: 0.62rem; line-height: 1.2 }
}
