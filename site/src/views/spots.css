.spots { position: absolute; inset: 0; outline: none }

/* The map is 900 units wide, so 1cqw is 9 of them. */
button {
  position: absolute;
  translate: -50% -50%;
  min-height: 0;
  min-width: 0;
  padding: 0;
  display: grid;
  place-items: center;
  color: var(--gold);
  font-size: 3cqw;
  line-height: 1;
  cursor: pointer;
}

.plot, .misfit { width: 12.4cqw; height: 10.2cqw; border-radius: 1cqw }
.plot { border: 2px dashed #ffd04ab0; background: #ffd04a17 }
.plot::after { content: "+" }
.misfit { color: #e9d9b266 }
.misfit::after { content: "↻" }
.misfit:hover { color: var(--gold); background: #ffffff10 }

.doorway { width: 5.4cqw; height: 5.4cqw; border: 2px dashed var(--gold); border-radius: 50%; background: #17121c99 }
.doorway::after { content: "+" }

:is(.plot, .doorway):is(:hover, :focus-visible) { border-style: solid; background: none; color: transparent }

.piece { width: 5.2cqw; height: 5.6cqw; border-radius: 1.2cqw; cursor: grab }
.piece:hover { background: #ffffff26; box-shadow: 0 0 0 2px #fff }
