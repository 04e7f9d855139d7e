.board {
  display: grid;
  align-self: start;
  grid-template: ". letters" var(--margin) "digits map" auto / var(--margin) 1fr;
}

.letters, .digits {
  display: grid;
  place-items: center;
  color: var(--muted-foreground);
  font-size: 0.72rem;
  font-weight: 600;
}

.letters { grid-area: letters; grid-template-columns: repeat(10, 1fr) }
.digits { grid-area: digits; grid-template-rows: repeat(10, 1fr) }

.map {
  grid-area: map;
  position: relative;
  box-shadow: 0 0 0 2px #a9b97a, 0 14px 30px -14px rgb(50 60 20 / 0.55);
  border-radius: 2px;
  user-select: none;
}

.map > svg { display: block; width: 100%; height: auto; overflow: visible }

/* While a move is previewed, the ground shows through the fliers. */
.aloft { transition: opacity 0.2s }
.aloft.faded { opacity: 0.5 }
