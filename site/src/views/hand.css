.hint { grid-column: 1 / -1; min-height: 1.7em; padding: 2px 4px 0; color: var(--parchment) }

.cards { display: flex; align-items: center; gap: 6px; overflow-x: auto; padding: 6px 3px 3px }

.dealt {
  flex: 0 1 88px;
  min-width: 56px;
  display: grid;
  gap: 0;
  padding: 4px 4px 2px;
  border: 2px solid #4a3f52;
  border-radius: 10px;
  background: #2b2333;
  font-size: 0.78rem;
  text-align: center;
  white-space: nowrap;
  transition: translate 0.12s, border-color 0.12s;
}

.dealt svg { width: 100%; height: auto; overflow: visible }
.dealt:hover { border-color: #8b8494 }
.dealt[aria-pressed="true"] { border-color: var(--gold); background: #40343c; translate: 0 -4px }

.doorway { fill: var(--gold); stroke: #17121c; stroke-width: 2 }

.tools { display: grid; gap: 6px; grid-template-columns: repeat(3, auto) }
.tools button { padding-inline: 9px }
.tools .primary { grid-column: 1 / -1 }

@media (max-width: 560px) {
  .hint { min-height: 2.7em; font-size: 0.85rem; line-height: 1.3 }
}
