.running { display: grid; gap: 6px; margin: 0 }
.running div { display: flex; justify-content: space-between; gap: 8px }
.running dt { color: inherit; font-weight: 600 }
.running dd { margin: 0; font-size: 0.85rem; color: var(--gold); font-variant-numeric: tabular-nums }
