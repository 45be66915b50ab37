@import "stet/look";

@palette { color: #8fe06a; gray: warm }

:root {
  --font-heading: "Iowan Old Style", "Palatino Linotype", Palatino, Georgia, serif;
  --gold: #ffd04a;
  --slime: #8fe06a;
  --panel: #211a28;
  --line: #3a3143;
  --parchment: #efe2c0;
  --ink: #35261b;
}

body { background: #17121c }

/* The map is as large as it can be with the header and the tray still in the window. */
.game {
  --map-width: clamp(560px, (100dvh - 226px) * 900 / 642, 1240px);
  --side-width: 340px;
  max-width: calc(var(--map-width) + var(--side-width) + 48px);
  margin-inline: auto;
  padding: 0 16px 12px;
  background: none;
}

.game main { display: grid; grid-template-columns: minmax(0, 1fr) var(--side-width); gap: 16px; align-items: start }
.table { display: grid; grid-template-columns: minmax(0, 1fr); gap: 6px }
.tray { display: flex; align-items: center; gap: 12px; min-height: 108px }

@media (max-width: 860px) {
  .game { max-width: none; padding-inline: 8px }
  .game main { grid-template-columns: minmax(0, 1fr) }
  .tray { flex-direction: column; align-items: stretch; gap: 8px }
}
