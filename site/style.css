@import "stet/look";

@palette { color: #8fe06a; gray: neutral }

:root {
  --font-serif: "Iowan Old Style", "Palatino Linotype", Palatino, Georgia, serif;
  --gold: #ffd04a;
  --slime: #8fe06a;
  --panel: #211a28;
  --line: #3a3143;
  --faint: #b3a8bd;
  --alarm: #ff9a80;
  --parchment: #efe2c0;
  --ink: #35261b;
}

.game :is(p, h1, h2, h3, dd) { margin: 0 }
h1, h2, h3 { font-family: var(--font-serif) }

html, body { background: #17121c }

.game {
  /* This is map_width / map_height, from src/stage/geometry.stet. */
  --map-shape: 900 / 642;

  /* The masthead is about 61px high and a tray with one row of cards 134px. The gap above the tray
     and the padding below it take another 18px. */
  --masthead-and-tray: 214px;

  /* The map is as large as it can be with those still in the window. */
  --map-width: clamp(700px, (100dvh - var(--masthead-and-tray)) * var(--map-shape), 1240px);
  --side-width: 340px;
  max-width: calc(var(--map-width) + var(--side-width) + 48px);
  margin-inline: auto;
  padding: 0 16px 12px;
  background: none;
}

.game main { display: grid; grid-template-columns: minmax(0, 1fr) var(--side-width); gap: 16px; align-items: start }
.table { display: grid; grid-template-columns: minmax(0, 1fr); gap: 6px }

/* The tools hang from the map. The hint and the cards change size, so they're never above them. */
.tray { display: grid; grid-template: "hint tools" auto "cards tools" 1fr / minmax(0, 1fr) auto; align-items: start; gap: 0 12px }

/* During a visit, the map and the buttons below it fit in the window together. The clearance is the
   height that the map leaves for them. */
.watching { --clearance: 120px; --fitting-width: calc((100dvh - var(--clearance)) * var(--map-shape)) }
.watching .board { width: min(100%, var(--fitting-width)); margin-inline: auto }
.watching :is(.board, .controls) { scroll-margin: 4px }

.game dialog { background: var(--panel); border-color: var(--line) }
.game aside { display: grid; gap: 10px }
.panel { display: grid; gap: 9px; padding: 14px; border: 1px solid var(--line); border-radius: 12px; background: var(--panel) }
.eyebrow { font-size: 0.7rem; font-weight: 700; letter-spacing: 0.08em; text-transform: uppercase; color: var(--slime) }

.footnote { font-size: 0.8rem; color: var(--faint); text-align: center }

.key-list { display: grid; gap: 5px; margin: 0; padding: 0; list-style: none; font-size: 0.85rem; line-height: 1.25 }
.key-list li { display: flex; align-items: center; gap: 6px; margin: 0 }
.key-list .alarming { color: var(--alarm) }

@media (max-width: 860px), (orientation: portrait) {
  .game { max-width: none; padding-inline: 8px }
  .game main { grid-template-columns: minmax(0, 1fr) }
  .game aside { width: 100%; max-width: 620px; margin-inline: auto }
}

/* A phone that's held sideways has no height to spare, so there the buttons go beside the map. */
@media (orientation: landscape) and (max-height: 500px) {
  .watching {
    /* Just the scroll margin is left, above the map and below it. */
    --clearance: 8px;

    /* That's 148px for "Watch again" on one line, the controls' padding and the gap beside the map.
       The map gives up that much, so long as it keeps 350px. */
    --controls-width: 170px;
    grid-template-columns: min(var(--fitting-width), max(350px, 100% - var(--controls-width))) minmax(0, 1fr);
  }

  .watching .board { align-self: start }
}

@media (max-width: 560px) {
  .tray { grid-template: "tools" "hint" "cards" / minmax(0, 1fr); gap: 6px }
}
