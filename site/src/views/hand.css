.hint { grid-area: hint; display: grid; align-items: center; min-height: 2.5em; padding: 0 4px; font-size: 0.85rem; line-height: 1.25; color: var(--gold) }

.cards { grid-area: cards; display: flex; flex-wrap: wrap; align-items: center; gap: 6px; padding: 4px 3px 3px }

.dealt {
  flex: 1 1 0;
  min-width: 64px;
  max-width: 88px;
  display: grid;
  gap: 0;
  padding: 4px 0 2px;
  border: 2px solid #4a3f52;
  border-radius: 10px;
  background: #2b2333;
  font-size: 0.75rem;
  text-align: center;
  white-space: nowrap;
  transition: translate 0.12s, border-color 0.12s;
}

.dealt svg { width: 90%; margin-inline: auto; height: auto; overflow: visible }
.dealt:hover { border-color: #8b8494 }
.dealt[aria-pressed="true"] { border-color: var(--gold); background: #40343c; translate: 0 -4px }

.doorway { fill: var(--gold); stroke: #17121c; stroke-width: 2 }

.tools { grid-area: tools; display: grid; gap: 6px; grid-template-columns: repeat(3, auto) }
.tools button { padding-inline: 9px }
.tools .primary { grid-column: 1 / -1 }

/* "Open the dungeon" keeps to the right. pressing_again.css says why. */
@media (max-width: 560px) {
  .tools { grid-template-columns: var(--onward-width) 1fr }
  .tools button { padding-inline: 2px }
  .tools .primary { grid-column: auto }
}
