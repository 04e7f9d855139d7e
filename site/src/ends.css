.ends { display: flex; gap: 2px; padding: 3px; border-radius: 0.8rem; background: var(--rule) }

button { flex: 1; min-height: 2rem; padding-block: 0; border: none; background: none; box-shadow: none }
button[aria-pressed="true"] { background: var(--turtle); color: #fff }
