.spots { position: absolute; inset: 0; outline: none }

/* The map is 900 units wide, so 1cqw is 9 of them. */
button {
  position: absolute;
  translate: -50% -50%;
  min-height: 0;
  min-width: 0;
  padding: 0;
  display: grid;
  place-items: center;
  color: var(--gold);
  font-size: 3cqw;
  line-height: 1;
  cursor: pointer;
}

.plot, .misfit, .hall { width: 12.4cqw; height: 10.2cqw; border-radius: 1cqw }
.plot { border: 2px dashed #ffd04ab0; background: #ffd04a17 }
.plot::after { content: "+" }
.misfit { color: #e9d9b266 }
.misfit::after { content: "↻" }
.misfit:hover { color: var(--gold); background: #ffffff10 }

.plot:is(:hover, :focus-visible) { border-style: solid; background: none; color: transparent }

/* The dot is smaller than its button, so that a dungeon full of passages can still be seen. */
.doorway { z-index: 2; width: max(5.4cqw, 24px); height: max(5.4cqw, 24px); border-radius: 50%; background: none }
.doorway::after { content: ""; width: 1.8cqw; height: 1.8cqw; border-radius: 50%; background: #fff; box-shadow: 0 0 0 2px #17121c, 0 0 8px 3px #fff }
.doorway:is(:hover, :focus-visible)::after { opacity: 0 }

/* A piece's button is larger than its picture, so two may overlap. Its ::after is the size of the
   picture, and lies over its neighbors' buttons, which a `translate` would prevent. */
.piece {
  --width: max(5.2cqw, 22px);
  --height: max(5.6cqw, 26px);
  width: var(--width);
  height: var(--height);
  margin: calc(var(--height) / -2) calc(var(--width) / -2);
  translate: none;
  border-radius: 1.2cqw;
  cursor: grab;
}

.piece::after { content: ""; z-index: 1; width: 3.4cqw; height: 4cqw }
.door::after { width: 2.5cqw; height: 4.9cqw }
.trapdoor::after { width: 4.9cqw; height: 2.5cqw }
.wall::after { width: 2.9cqw; height: 5.3cqw }
.flat-wall::after { width: 5.2cqw; height: 2.9cqw }

/* On a phone, those buttons can cover a whole hall. So its ::after lies over them in the same way,
   in the part of the room where no piece is drawn. */
.hall { margin: -5.1cqw -6.2cqw; translate: none; cursor: grab }
.hall::after { content: ""; position: absolute; z-index: 1; inset: 1.5cqw 4.7cqw 1.4cqw 2cqw }

:is(.piece, .hall):hover { background: #ffffff26; box-shadow: 0 0 0 2px #fff }
